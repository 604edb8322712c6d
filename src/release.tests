import json

const description = `{"release": "1.0", "folders": {"cal": "calibration", "methods": "methods"}}`
const digest = "ab".repeat(32)

test "a factory list is read as sha256sum writes it" {
  listing = "{digest}  ./methods/a b.gc\r\n\n{digest.upper_ascii()} *unit.ini\n"
  expect parse(description, listing).factory
    == Map.of_pairs([("methods/a b.gc", digest), ("unit.ini", digest)])
}

fn listing_problem(listing: Str) -> Text {
  _ = parse(description, listing) catch e { return e.message }
  "none"
}

test listing_problem {
  "abc  a"                   => "factory.sha256, line 1: expected a checksum, two spaces and a path"
  "{digest}  ../a"           => "factory.sha256, line 1: ../a can't be used as a path"
  "{digest}  .relayout/a"    => "factory.sha256, line 1: .relayout/a can't be used as a path"
  "{digest}  a\n{digest} *a" => "factory.sha256, line 2: a is listed twice"
}

test "a description with a misspelled field or an unusable name is rejected" {
  text = each(
    `{"release": "1.0", "folders": {}, "chnages": []}`,
    `{"release": "1.0", "folders": {"cal": "calibrations"}}`,
    `{"release": "../1.0", "folders": {}}`,
    `{"release": "1/0", "folders": {}}`,
    `{"release": "1.0", "folders": {"/cal": "other"}}`,
    `{"release": "1.0", "folders": {"retired": "other"}}`,
  )
  expect parse(text, "") fails Invalid { .. }
}

fn mistake(folders: Str, changes: Str) -> Text? {
  next = "\{\"release\": \"2.0\", \"folders\": \{{folders}}, \"changes\": [{changes}]}"
  mistake_between(json.decode<Layout>(description), json.decode<Layout>(next))
}

test "changes have to lead from one layout to the next" {
  move = `{"change": "move", "folder": "cal", "to": "unit"}`
  moved = `"unit": "calibration", "methods": "methods"`
  expect mistake(moved, move) is none
  expect mistake(moved, "") == "it doesn't say what becomes of all that's in cal"
  expect mistake(moved, "{move}, {move}") == "the change to cal comes after another that covers it"
  expect mistake(moved, move.replace("cal", "kal")) == "kal isn't a folder of 1.0"
  expect mistake(`"methods": "methods"`, move) == "unit isn't among its folders"
}

test "a split that empties a folder needs a part for everything" {
  split = `{"change": "split", "folder": "methods", "into": [{"names": "*.gc", "to": "gc"}]}`
  folders = `"cal": "calibration", "gc": "methods"`
  expect mistake(folders, split) == "it doesn't say what becomes of all that's in methods"
  expect mistake(folders, split.replace("*.gc", "*")) is none
}

test "a release can't take away a folder's protection" {
  expect mistake(`"cal": "other", "methods": "methods"`, "")
    == "cal would stop being a calibration or measurement folder"
  expect mistake(`"methods": "methods"`, `{"change": "move", "folder": "cal", "to": "methods"}`)
    == "methods would get calibration or measurement files, but isn't declared to hold them"
  expect mistake(`"methods": "methods"`, `{"change": "retire", "folder": "cal"}`) is none
}
