flow=1.0
