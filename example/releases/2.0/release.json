{
  "release": "2.0",
  "follows": "1.0",
  "folders": {
    "instrument/calibration": "calibration",
    "results": "measurements",
    "methods": "methods",
    "methods/gc": "methods",
    "methods/lc": "methods",
    "macros": "other",
    "config": "other"
  },
  "changes": [
    {"change": "move", "folder": "cal", "to": "instrument/calibration"},
    {"change": "move", "folder": "data", "to": "results"},
    {"change": "split", "folder": "methods", "into": [
      {"names": "*.gc", "to": "methods/gc"},
      {"names": "*.lc", "to": "methods/lc"}
    ]}
  ]
}
