lamp off
