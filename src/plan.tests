import ./identify
import ./samples { three_releases, tree_of }
import ./tree { File, Tree }

fn plan_for(tree: Tree, from: Size = 0) -> Plan {
  make(three_releases(), identify.assume(tree, from), tree.folders, 2)
}

fn with_link(listing: Str, link: Str) -> Tree {
  var tree = tree_of(listing)
  tree.files.push(File { path: link, content: :link(0) })
  tree
}

test "each file is moved once, and an unchanged default isn't installed again" {
  plan = plan_for(tree_of("config/unit.ini=unit0 config/mine=a methods/blank.gc=blank0"))
  expect plan.steps.map(step => (step.destination, step.is_placed))
    == [("data/unit.ini", false), ("data/mine", true), ("methods/gc/blank.gc", true)]
  expect plan.installs.map(install => install.path).sorted()
    == ["data/unit.ini", "methods/gc/new.gc"]
}

test "of two identical copies, the one that's already in place stays" {
  plan = plan_for(tree_of("cal/lamp=a unit/cal/lamp=a"))
  expect plan.steps.map(step => step.is_placed) == [false, true]
}

test "files that belong at one place are found, so that they can be compared" {
  files = identify.assume(tree_of("cal/lamp=a cal/oven=b unit/cal/lamp=c"), 0).files
  expect rivals(three_releases(), files, 2) == Set.of(["cal/lamp", "unit/cal/lamp"])
}

test "the customer's empty folders are carried along, and the factory's aren't" {
  plan = plan_for(tree_of("data/export/ macros/ methods/"))
  expect plan.new_folders.map(folder => folder.path)
    == ["methods/gc", "results", "results/export", "unit", "unit/cal"]
  expect plan.old_folders == ["data/export", "macros"]
}

test "an upgraded folder needs nothing done" {
  listing =
    "data/unit.ini=mine methods/gc/blank.gc=blank0 methods/gc/new.gc=new2 results/ unit/cal/"
  expect plan_for(tree_of(listing), 2).is_empty()
}

test "a file can't be where a folder has to be" {
  expect plan_for(tree_of("unit=mine")) fails Conflicts { all: [:blocks_folder("unit", "unit")] }
  expect plan_for(tree_of("config/unit.ini/mine=a")) fails Conflicts {
    all: [:blocks_folder("data/unit.ini", "data/unit.ini")],
  }
}

test "a link may stand for a folder only if the upgrade leaves that folder alone" {
  expect not plan_for(with_link("", "results"), 1).new_folders.any(each => each.path == "results")
  expect plan_for(with_link("", "data")) fails Conflicts { all: [:linked_folder("data", 1)] }
  expect plan_for(with_link("data/run=a", "results")) fails Conflicts {
    all: [:blocks_folder("results", "results")],
  }
}
