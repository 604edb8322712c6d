{
  "release": "1.0",
  "folders": {
    "cal": "calibration",
    "data": "measurements",
    "methods": "methods",
    "macros": "other",
    "config": "other"
  }
}
