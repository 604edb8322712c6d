oven=60
