baud=9600
