baud=19200
