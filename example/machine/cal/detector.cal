gain=1.0473
