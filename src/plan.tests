import ./identify
import ./report
import ./samples { move, numbered, three_releases, tree_of, with_link }
import ./tree { Tree }

fn plan_for(tree: Tree, from: Size = 0) -> Plan {
  make(three_releases(), identify.assume(tree, from), tree.folders, 2)
}

test "each file is moved once, and an unchanged default isn't installed again" {
  plan = plan_for(tree_of("config/unit.ini=unit0 config/mine=a methods/blank.gc=blank0"))
  expect plan.steps.map(step => (step.destination, step.is_placed))
    == [("data/unit.ini", false), ("data/mine", true), ("methods/gc/blank.gc", true)]
  expect plan.installs.map(install => install.path).sorted()
    == ["data/unit.ini", "methods/gc/new.gc"]
}

test "of two identical copies, the one that's already in place stays" {
  plan = plan_for(tree_of("cal/lamp=a unit/cal/lamp=a"))
  expect plan.steps.map(step => step.is_placed) == [false, true]
}

test "files that belong at one place are found, so that they can be compared" {
  files = identify.assume(tree_of("cal/lamp=a cal/oven=b unit/cal/lamp=c"), 0).files
  expect rivals(three_releases(), files, 2) == Set.of(["cal/lamp", "unit/cal/lamp"])
}

test "the customer's empty folders move too, and the factory's don't" {
  plan = plan_for(tree_of("data/export/ macros/ methods/"))

  // The last release's `data` is another folder, so it's in both lists, to get its own owner.
  expect plan.new_folders.map(folder => folder.path)
    == ["data", "methods/gc", "results", "results/export", "unit", "unit/cal"]
  expect plan.old_folders == ["data", "data/export", "macros"]
}

test "an upgraded folder needs nothing done" {
  listing = "data/unit.ini=mine data/unit.ini.factory=unit2 methods/gc/blank.gc=blank0 "
    + "methods/gc/new.gc=new2 results/ unit/cal/"
  expect plan_for(tree_of(listing), 2).is_empty()
}

test "a file can't be where a folder has to be" {
  expect plan_for(tree_of("unit=mine")) fails Conflicts { all: [:file_and_folder("unit")] }
  expect plan_for(tree_of("config/unit.ini/mine=a")) fails Conflicts {
    all: [:file_and_folder("data/unit.ini")],
  }
}

test "a file can't be moved to where a folder has to be" {
  expect plan_for(tree_of("cal/uv=mine unit/cal/uv/lamp=a")) fails Conflicts {
    all: [:blocks_folder("cal/uv", "unit/cal/uv")],
  }
}

test "a link may stand for a folder only if the upgrade leaves that folder alone" {
  expect not plan_for(with_link("", "results"), 1).new_folders.any(each => each.path == "results")
  expect plan_for(with_link("", "data")) fails Conflicts { all: [:linked_folder("data", 1)] }
  expect plan_for(with_link("data/run=a", "results")) fails Conflicts {
    all: [:file_and_folder("results")],
  }
}

fn moving_an_inner_folder() -> History {
  History.of([
    numbered(0, "unit unit/cal=calibration", factory: "unit.ini=v0"),
    numbered(1, "unit cal=calibration", [move("unit/cal", "cal")], "unit.ini=v1"),
  ])
}

test "a link for an inner folder that has to move is refused when an installer stopped halfway" {
  tree = with_link("unit.ini=v0 cal/", "unit/cal")
  present = identify.identify(moving_an_inner_folder(), tree)
  expect make(moving_an_inner_folder(), present, tree.folders, 1) fails Conflicts {
    all: [:linked_folder("unit/cal", 1)],
  }
}

test "a link that's all that an installer left of a moved folder is pointed out" {
  tree = with_link("unit.ini=v1", "unit/cal")
  history = moving_an_inner_folder()
  expect report.layout_lines(history, identify.identify(history, tree)) == [
    "Layout: release 1",
    "Check: unit/cal is a link, and release 1 moved what was there: "
      + "see that no files were left behind it",
  ]

  // This program would have refused, so the link has been made since.
  expect report.layout_lines(history, identify.identify(history, tree, 1)) == ["Layout: release 1"]
}
