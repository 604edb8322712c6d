import random
import ./model { Folder, model_folders }
import ./samples { move, numbered, three_releases }

test "releases are ordered by what they follow" {
  history = History.of([numbered(2, "a"), numbered(0, "a"), numbered(1, "a")])
  expect history.releases.map(release => release.layout.release) == ["0", "1", "2"]
}

fn problem(releases: [Release]) -> Text {
  _ = History.of(releases) catch e { return e.message }
  "none"
}

test "releases have to form one unbroken line" {
  (first, second, third) = (numbered(0, "a"), numbered(1, "a"), numbered(2, "a"))
  expect problem([]) == "there are no releases"
  expect problem([first, third]) == "release 2 follows 1, which is missing"
  expect problem([first, second, second]) == "two releases are named 1"

  var stray = copy third
  stray.layout.follows = "0"
  expect problem([first, second, stray]) == "exactly one release has to follow 0"
  stray.layout.follows = "2"
  expect problem([first, second, stray]) == "exactly one release has to follow 1"
  stray.layout.follows = none
  expect problem([first, second, stray]) == "exactly one release has to come first"
}

test "each release's changes are checked" {
  expect problem([numbered(0, "a", [move("b", "a")])])
    == "release 0: the first release can't have changes"
  expect problem([numbered(0, "a"), numbered(1, "b")])
    == "release 1: it doesn't say what becomes of all that's in a"
}

test "a release can't ship a calibration file" {
  expect problem([numbered(0, "cal=calibration", factory: "cal/a=v0")])
    == "release 0: the factory file cal/a is in a calibration or measurement folder"
}

test "a path is routed through each release in between" {
  history = three_releases()
  expect history.route("data/run", 0, 2) == "results/run"
  expect history.route("config/mine.ini", 0, 2) == "data/mine.ini"
  expect history.route("data/mine.ini", 2, 2) == "data/mine.ini"
}

test "an old factory version is known at its new path, and a later one isn't known yet" {
  history = three_releases()
  expect history.versions[2].has(Version { path: "data/unit.ini", digest: "unit0" })
  expect not history.versions[2].has(Version { path: "config/unit.ini", digest: "unit0" })
  expect not history.versions[0].has(Version { path: "config/unit.ini", digest: "unit1" })
}

test "a release is accepted just if none of its factory files has to be a folder" (seed: u64) {
  var rng = random.new(seed)
  names: List<Text> = ["a", "a/b", "a/b/c", "a/bc", "ab", "b/a"]
  (folders, files) = (names.filter(_ => rng.below(4) == 0), names.filter(_ => rng.below(3) == 0))
  release = numbered(0, folders.join(" "), factory: files.map(path => "{path}=v0").join(" "))
  needed = model_folders(Folder { files: release.factory, empty_folders: [] }, release)
  expect problem([release]) == match files.first_where(path => needed.has(path)) {
    some(path) => "release 0: the factory file {path} would also have to be a folder"
    none => "none"
  }
}
