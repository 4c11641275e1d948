
1396186899 47011 80 2 4949
