oven=40
