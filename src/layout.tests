import json

fn sample() -> Layout {
  json.decode_strict<Layout>(`
    {
      "release": "2.0",
      "follows": "1.0",
      "folders": {"unit/cal": "calibration", "unit/cal/templates": "other", "methods": "methods"},
      "changes": [
        {"change": "move", "folder": "cal", "to": "unit/cal"},
        {"change": "retire", "folder": "methods/old"},
        {"change": "split", "folder": "methods", "into": [
          {"names": "*.gc", "to": "methods/gc"},
          {"names": "*c", "to": "methods/lc"}
        ]},
        {"change": "move", "folder": "left", "to": "right"},
        {"change": "move", "folder": "right", "to": "left"}
      ]
    }
    `)
}

test "a moved folder takes all that's in it, and nothing beside it" {
  expect sample().route("cal/uv/lamp.cal") == "unit/cal/uv/lamp.cal"
  expect sample().route("calendar/may.txt") == "calendar/may.txt"
}

test "a split goes by the first pattern that matches, and keeps subfolders together" {
  expect sample().route("methods/blank.gc") == "methods/gc/blank.gc"
  expect sample().route("methods/blank.lc") == "methods/lc/blank.lc"
  expect sample().route("methods/batch.gc/notes.lc") == "methods/gc/batch.gc/notes.lc"
  expect sample().route("methods/anna/blank.gc") == "methods/anna/blank.gc"
}

test "a file that a split has already placed stays there" {
  expect sample().route("methods/gc/blank.gc") == "methods/gc/blank.gc"
}

test "a retired folder is kept under the release's name" {
  expect sample().route("methods/old/blank.gc") == "retired/2.0/methods/old/blank.gc"
}

test "two folders can swap names" {
  expect sample().route("left/a") == "right/a"
  expect sample().route("right/a") == "left/a"
}

test "the innermost folder decides whether a file is protected" {
  expect sample().protects("unit/cal/uv/lamp.cal")
  expect not sample().protects("unit/cal/templates/lamp.cal")
  expect not sample().protects("unit/serial.txt")
  expect sample().protects("retired/2.0/methods/old/blank.gc")
}
