import random
import ./generators { random_history }
import ./model { model_old_places }
import ./samples { move, numbered, split, three_releases, tree_of }

fn places_of(history: History, path: Str, start: Size = 0) -> List<Text> {
  WayBack.of(history, start).old_places(path, :no_default)
}

test "a file's old place is where the upgrade would have brought it from" {
  (path, place) = each(
    ("unit/cal/uv/lamp", "cal/uv/lamp"),
    ("results/run/", "data/run/"),
    ("data/mine.ini", "config/mine.ini"),
    ("methods/gc/plum.gc", "methods/plum.gc"),
    ("methods/gc/notes", "methods/gc/notes"),
    ("methods/notes", "methods/notes"),
  )
  expect places_of(three_releases(), path) == [place]
}

test "a file that the upgrade couldn't have brought to its path has no old place" {
  path = each("notes", "cal/lamp", "methods/plum.gc", "retired/2/macros/night")
  expect places_of(three_releases(), path).is_empty()
}

test "the releases before the upgrade's first don't count for old places" {
  expect places_of(three_releases(), "results/run", 1) == ["results/run"]
}

test "merged folders each offer a place, and so may one that's split twice" {
  merged = History.of([numbered(0, "a b"), numbered(1, "a", [move("b", "a")])])
  expect places_of(merged, "a/x") == ["a/x", "b/x"]

  twice = History.of([
    numbered(0, "a"),
    numbered(1, "a a/one a/two"),
    numbered(2, "a b", [move("a/one", "b"), move("a/two", "b")]),
  ])
  expect places_of(twice, "b/x") == ["a/one/x", "a/two/x"]
}

test "a path where the upgrade would take the file for a default isn't an old place" {
  way = WayBack.of(
    History.of([numbered(0, "a", factory: "a/x=v0"), numbered(1, "b", [move("a", "b")])]),
    0,
  )
  expect way.old_places("b/x", :hashed("mine")) == ["a/x"]
  expect way.old_places("b/x", :hashed("v0")).is_empty()
}

test "a path where the upgrade would refuse the file isn't an old place" {
  history = History.of([
    numbered(0, "cal=calibration forms"),
    numbered(1, "cal=calibration cal/forms forms/gc", [move("forms", "cal/forms")]),
    numbered(2, "cal=calibration cal/forms/gc", [
      split("cal/forms", [("*", "cal/forms/gc")]),
      move("forms/gc", "cal/forms/gc"),
    ]),
  ])
  expect places_of(history, "cal/forms/gc/x") == ["forms/x"]
  expect places_of(history, "cal/forms/gc").is_empty()
}

test "a link can't go where a release on the way would change what's behind it" {
  history = History.of([
    numbered(0, "a"),
    numbered(1, "b b/x", [move("a", "b")]),
    numbered(2, "b c", [move("b/x", "c")]),
  ])
  expect places_of(history, "b/x") == ["a/x"]
  expect WayBack.of(history, 0).old_places("b/x", :link(0)).is_empty()
}

test "the old places are those that a search of all short paths finds" (seed: u64) {
  var rng = random.new(seed)
  history = random_history(edit rng, 2 + rng.below(3))
  start = rng.below(history.releases.size)
  way = WayBack.of(history, start)
  for folder in way.new_layout().folders.keys() + ["a", "e"] {
    for name in ["new.gc", "new.lc", "d/new.gc", "sub.gc/new", "sub/"] {
      path = "{folder}/{name}"
      expect way.old_places(path, :no_default) == model_old_places(history.releases, path, start)
    }
  }
}

test "no file at an old place makes the folder look older than it is" (seed: u64) {
  var rng = random.new(seed)
  history = random_history(edit rng, 3 + rng.below(2))
  start = 1 + rng.below(history.newest())
  way = WayBack.of(history, start)
  for folder, _ in way.new_layout().folders {
    for name in ["new.gc", "d/new.gc", "x.gc", "y.lc"] {
      for bytes in ["mine", "one", "two"] {
        for place in way.old_places("{folder}/{name}", :hashed(bytes)) {
          // The stamp rules out the layouts that the file merely fits as well.
          var releases = copy history.releases[..start + 1]
          releases[start].factory["stamp"] = "v"
          tree = tree_of("stamp=v {place}={bytes}")
          present = identify.identify(History.of(releases), tree, start)
          expect present.span.oldest == start
        }
      }
    }
  }
}
