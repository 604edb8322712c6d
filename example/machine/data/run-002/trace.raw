2 8 57 10
