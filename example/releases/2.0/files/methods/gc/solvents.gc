oven=65
