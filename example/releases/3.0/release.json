{
  "release": "3.0",
  "follows": "2.0",
  "folders": {
    "instrument/calibration": "calibration",
    "instrument/settings": "other",
    "results": "measurements",
    "methods": "methods",
    "methods/gc": "methods",
    "methods/lc": "methods",
    "reports": "other"
  },
  "changes": [
    {"change": "move", "folder": "config", "to": "instrument/settings"},
    {"change": "retire", "folder": "macros"}
  ]
}
