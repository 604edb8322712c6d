import random
import ./generators { random_history }
import ./model { model_protects }
import ./report
import ./samples { move, numbered, retire, split, three_releases, tree_of }

fn span_of(listing: Str) -> (Size, Size) {
  span = identify(three_releases(), tree_of(listing)).span
  (span.oldest, span.newest)
}

test "a folder in one layout is recognized by its factory files, or else by its folders" {
  expect span_of("config/unit.ini=unit0") == (0, 0)
  expect span_of("config/unit.ini=unit1") == (1, 1)
  expect span_of("data/unit.ini=unit2") == (2, 2)
  expect span_of("config/unit.ini=edited cal/lamp=mine data/run=mine notes=mine") == (0, 0)
  expect span_of("config/ results/") == (1, 1)
  expect span_of("data/unit.ini=edited results/run=mine") == (2, 2)
}

test "an upgrade that stopped halfway leaves a span of layouts" {
  expect span_of("cal/lamp=mine unit/cal/oven=mine") == (0, 1)
  expect span_of("config/unit.ini=unit0 results/run=mine") == (0, 1)
  expect span_of("config/unit.ini=unit1 methods/mine.gc=mine") == (0, 1)
  expect span_of("macros/mine=mine methods/gc/new.gc=new2") == (1, 2)
  expect span_of("cal/lamp=mine methods/gc/new.gc=new2") == (0, 2)
}

test "a copy of an earlier or a later release's default doesn't make a folder halfway" {
  expect span_of("config/unit.ini=mine config/unit.ini.factory=unit0 unit/cal/") == (1, 1)
  expect span_of("config/unit.ini=mine config/unit.ini.factory=unit1 cal/") == (0, 0)
}

test "a copy at a path that an earlier release emptied doesn't make a folder halfway" {
  history = History.of([
    numbered(0, "a", factory: "stamp=v0"),
    numbered(1, "a b", [split("a", [("x*", "b")])], "stamp=v1 a/x=x1"),
  ])
  tree = tree_of("stamp=v1 b/ a/x=mine a/x.factory={each("x1", "edited")}")
  expect identify(history, tree).span == Span { oldest: 1, newest: 1 }
}

test "each file of a halfway folder is in its own layout" {
  present = identify(three_releases(), tree_of("cal/lamp=mine data/run=mine results/run2=mine"))
  expect present.files.map(file => file.layout) == [0, 0, 1]
}

test "layouts that can't be told apart are all given" {
  present = identify(three_releases(), tree_of("results/run=mine"))
  expect present.span == Span { oldest: 1, newest: 1 }
  expect present.alternatives == [Span { oldest: 2, newest: 2 }]
}

test "a file in a folder whose name was used twice isn't guessed at" {
  listing = each("data/x=mine", "data/x=mine cal/lamp=mine methods/gc/new.gc=new2")
  expect identify(three_releases(), tree_of(listing)) fails Unclear.ambiguous([
    Ambiguity { path: "data/x", older: 0, newer: 2 },
  ])
}

test "the last recorded upgrade settles what the files leave open, but doesn't overrule them" {
  expect identify(three_releases(), tree_of("data/x=mine"), 2).span.oldest == 2
  expect identify(three_releases(), tree_of("cal/lamp=mine"), 2).span.oldest == 0
  expect identify(three_releases(), tree_of("data/unit.ini=unit2"), 1).span.oldest == 2
}

test "a folder that was emptied and started afresh isn't emptied again" {
  change = each(retire("methods"), move("methods", "old"), split("methods", [("*", "old")]))
  history = History.of([
    numbered(0, "methods", factory: "unit.ini=v0"),
    numbered(1, "methods old", [change], "unit.ini=v1"),
  ])
  present = identify(history, tree_of("unit.ini=v1 methods/new=mine old/"))
  expect present.span == Span { oldest: 1, newest: 1 }
}

test "a folder that was emptied along with its parent and started afresh isn't emptied again" {
  history = History.of([
    numbered(0, "unit unit/cal=calibration", factory: "unit.ini=v0"),
    numbered(1, "unit/cal=calibration", [retire("unit")], "unit.ini=v1"),
  ])
  present = identify(history, tree_of("unit.ini=v1 unit/cal/lamp=mine"))
  expect present.span == Span { oldest: 1, newest: 1 }
}

test "a folder with nothing of the instrument's is refused" {
  expect identify(
    three_releases(),
    tree_of(each("", "photos/cat=mine")),
  ) fails Unclear.not_a_data_folder
}

test "a calibration that equals an old factory file isn't taken for a leftover" {
  history = History.of([
    numbered(0, "cal", factory: "unit.ini=v0 cal/lamp=default"),
    numbered(1, "cal=calibration", factory: "unit.ini=v1"),
  ])
  present = identify(history, tree_of("unit.ini=v1 cal/lamp=default"))
  expect present.files.map(file => file.layout) == [1, 1]
}

test "a calibration that equals an old default is ambiguous if nothing else shows the release" {
  history = History.of([
    numbered(0, "cal", factory: "unit.ini=v0 cal/lamp=default"),
    numbered(1, "cal=calibration", factory: "unit.ini=v0"),
  ])
  expect identify(history, tree_of("unit.ini=v0 cal/lamp=default")) fails Unclear.ambiguous([
    Ambiguity { path: "cal/lamp", older: 0, newer: 1 },
  ])
  expect identify(history, tree_of("unit.ini=v0 cal/lamp=mine")).alternatives.size == 1
}

test "a calibration isn't taken for an old default whose folder's name its own has taken over" {
  history = History.of([
    numbered(0, "unit cal=calibration", factory: "unit/lamp=default"),
    numbered(
      1,
      "templates unit=calibration",
      [move("unit", "templates"), move("cal", "unit")],
      "templates/lamp=default",
    ),
  ])
  upgraded = identify(history, tree_of("templates/lamp=default unit/lamp=default"))
  expect upgraded.files.map(file => file.layout) == [1, 1]
  original = identify(history, tree_of("unit/lamp=default cal/lamp=default"))
  expect original.files.map(file => file.layout) == [0, 0]
}

test "a calibration that equals a later factory file at its path isn't taken for that" {
  history = History.of([
    numbered(0, "templates cal=calibration", factory: "templates/lamp=default"),
    numbered(
      1,
      "cal unit=calibration",
      [move("templates", "cal"), move("cal", "unit")],
      "cal/lamp=default",
    ),
  ])
  expect identify(
    history,
    tree_of("templates/lamp=default cal/lamp=default"),
  ) fails Unclear.ambiguous([Ambiguity { path: "cal/lamp", older: 0, newer: 1 }])
}

// The name `data` is given up and used again in one release.
fn handing_over() -> History {
  History.of([
    numbered(0, "data=measurements config", factory: "config/unit.ini=v0"),
    numbered(
      1,
      "results=measurements data",
      [move("data", "results"), move("config", "data")],
      "data/unit.ini=v1",
    ),
  ])
}

test "new defaults don't show that the customer's files were moved, while a folder is missing" {
  expect identify(
    handing_over(),
    tree_of("data/unit.ini=v1 data/run=mine"),
  ) fails Unclear.ambiguous([Ambiguity { path: "data/run", older: 0, newer: 1 }])
}

test "defaults don't show that the customer's files were moved, while an old folder remains" {
  factory = each("unit.ini=v0", "unit.ini=v1")
  history = History.of([
    numbered(0, "unit/cal=calibration", factory: "unit.ini=v0"),
    numbered(1, "unit unit/gains=calibration", [move("unit/cal", "unit/gains")], factory),
  ])
  expect identify(
    history,
    tree_of("{factory} unit/gains/lamp=mine unit/cal/oven=mine"),
  ) fails Unclear.ambiguous([Ambiguity { path: "unit/cal/oven", older: 0, newer: 1 }])
}

test "a folder that looks finished is taken to be, and the files that rest on that are named" {
  present = identify(handing_over(), tree_of("data/unit.ini=v1 data/x=mine results/run=mine"))
  expect report.layout_lines(handing_over(), present) == [
    "Layout: release 1",
    "Check: if an installer stopped halfway, that may be wrong for 1 file: "
      + "data/x could be from release 0 or 1",
  ]
}

test "there's no doubt about a reused folder if this program finished the upgrade" {
  tree = tree_of("data/unit.ini=v1 data/x=mine")
  expect identify(handing_over(), tree, 1).doubts.is_empty()
}

test "a customer's copy that the last upgrade moved isn't taken for a leftover default" {
  history = History.of([
    numbered(0, "a b", factory: "a/x=v0"),
    numbered(1, "a c", [move("a", "c"), move("b", "a")], "c/x=v0"),
  ])
  expect identify(history, tree_of("a/x=v0 c/x=v0"), 1) fails Unclear.ambiguous([
    Ambiguity { path: "a/x", older: 0, newer: 1 },
  ])
}

test "a release's own empty folder isn't a leftover" {
  history = History.of([
    numbered(0, "a"),
    numbered(1, "a a/old", [move("a", "a/old")]),
    numbered(2, "a b", [move("a/old", "b")]),
  ])
  expect identify(history, tree_of("a/ b/")).span == Span { oldest: 2, newest: 2 }
}

// Each folder has the first release's defaults, and some of the others' as files of the customer's.
test "a file that's protected in a reported layout never gives way to a later default" (seed: u64) {
  var rng = random.new(seed)
  for _ in 0..20 {
    history = random_history(edit rng, 2 + rng.below(3))
    var files = copy history.releases[0].factory
    for release in history.releases[1..] {
      for path, content in release.factory {
        if rng.below(3) == 0 { files[path] = content }
      }
    }

    tree = tree_of(files.map((path, content) => "{path}={content}").join(" "))
    present = identify(history, tree) catch Unclear(_) { continue }
    for file in present.files {
      reported = history.releases[present.span.oldest..file.layout + 1]
      if reported.any(release => model_protects(release, file.path)) {
        for target in file.layout..history.releases.size {
          expect fate(history, file, target) is not :factory
        }
      }
    }
  }
}
