baud=115200
