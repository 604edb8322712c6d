oven=78
