
3595194224 53469 90 2 5315
