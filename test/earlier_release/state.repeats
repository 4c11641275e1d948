bAQж¦\§4“;3=$$3иаh5’Оo НњРkБr—ґVјЧт