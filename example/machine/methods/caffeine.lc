flow=0.9
