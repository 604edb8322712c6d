3 9 41 12
