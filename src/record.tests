import system { FakeDisk }

with Fs, Disk, FileInfo, FileControl = FakeDisk.new()

fn add_record(folder: io.Folder, release: Str) -> Record {
  items: List<Item> = [Item { before: "cal/lamp", after: "unit/cal/lamp" }]
  changes = Changes { release, items, old_folders: [], new_folders: [] }
  commit(folder, begin(folder), changes, ["a plan"])
}

test "the latest record reads back, with its stage" {
  folder = io.Folder.open_or_create("data")
  expect latest(folder) is none
  for number in 1..=10 {
    var record = add_record(folder, "{number}.0")
    expect latest(folder) == record
    record.enter(folder, :done)
    expect latest(folder) == record
  }
}

test "a record that was never committed is passed over" {
  folder = io.Folder.open_or_create("data")
  first = add_record(folder, "2.0")
  _ = begin(folder)
  expect latest(folder) == first
}

test "a damaged record isn't taken for a missing one" {
  folder = io.Folder.open_or_create("data")
  record = add_record(folder, "2.0")
  folder.save(".relayout/1/gathering.json", "\{")
  expect latest(folder) fails Damaged { .. }

  folder.save(record.slot(0), "gain=1")
  folder.remove(".relayout/1/gathering.json")
  expect latest(folder) fails Damaged { .. }
}

test "a carry's exempt files are still saved under the name that older versions used" {
  folder = io.Folder.open_or_create("data")
  var record = add_record(folder, "2.0")
  record.take_on(Carry { exempt: ["cal/notes"] })
  record.save_carry(folder)
  expect json.parse(folder.read(".relayout/1/carry.json")).at("settled").item(0).text()
    == "cal/notes"
  expect latest(folder) == record
}
