flow=0.6
