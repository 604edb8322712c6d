import ./identify
import ./samples { move, numbered, three_releases, tree_of }

// Upgrades a folder from the first release to the last, and lists it as `tree_of` reads it.
fn upgrade(history: History, listing: Str) -> Text {
  upgraded = upgraded_tree(history, identify.assume(tree_of(listing), 0), history.newest())
  words = upgraded.files.map((path, content) => {
    :hashed(digest) = content else panic("these tests have only files that were read")
    "{path}={digest}"
  })

  words.sorted().join(" ")
}

test "factory files are replaced, removed and added" {
  expect upgrade(
    three_releases(),
    "config/unit.ini=unit0 methods/blank.gc=blank0 macros/purge=purge0",
  ) == "data/unit.ini=unit2 methods/gc/blank.gc=blank0 methods/gc/new.gc=new2"
}

test "edited files are kept, even in a retired folder or at a new factory file's path" {
  listing = "config/unit.ini=a methods/blank.gc=b methods/new.gc=c macros/purge=d"
  expect upgrade(three_releases(), listing)
    == "data/unit.ini.factory=unit2 data/unit.ini=a "
      + "methods/gc/blank.gc.factory=blank0 methods/gc/blank.gc=b "
      + "methods/gc/new.gc.factory=new2 methods/gc/new.gc=c retired/2/macros/purge=d"
}

test "a file that matches a release in between is a factory file" {
  expect upgrade(three_releases(), "config/unit.ini=unit1").contains("data/unit.ini=unit2")
}

test "a copy of a factory file under another name is the customer's" {
  expect upgrade(three_releases(), "config/copy.ini=unit0").contains("data/copy.ini=unit0")
}

fn merging() -> History {
  History.of([
    numbered(0, "cal=calibration spare", factory: "spare/lamp=default"),
    numbered(1, "cal=calibration", [move("spare", "cal")]),
  ])
}

test "a calibration file is kept even if it matches a factory version" {
  expect upgrade(merging(), "cal/lamp=default") == "cal/lamp=default"
  expect upgrade(merging(), "spare/lamp=default") == ""
}

test "a calibration file is kept even if it matches a .factory copy" {
  expect upgrade(merging(), "cal/lamp.factory=default") == "cal/lamp.factory=default"
  expect upgrade(merging(), "spare/lamp.factory=default") == ""
}

test "files that belong at one path have to be identical" {
  expect upgrade(merging(), "cal/lamp=a spare/lamp=a") == "cal/lamp=a"
  expect upgrade(merging(), "cal/lamp=a spare/lamp=b") fails Conflicts {
    all: [:same_place("cal/lamp", "spare/lamp", "cal/lamp")],
  }
}

test "a calibration file isn't let into a folder for factory files" {
  history = History.of([numbered(0, "cal=calibration"), numbered(1, "cal=calibration cal/samples")])
  expect upgrade(history, "cal/samples/lamp=a") fails Conflicts {
    all: [:exposed("cal/samples/lamp", 1)],
  }
}
