import random
import ./generators { random_folder, random_history }
import ./identify
import ./model { Folder, model_folders, model_is_mixed, model_place, model_upgrade }
import ./plan { Plan }
import ./samples { move, numbered, tree_of }

test "a subfolder or a file that stays in a reused folder isn't covered" {
  history = History.of([
    numbered(0, "a a/own c"),
    numbered(1, "a a/own b", [move("a/own", "a/own"), move("a", "b"), move("c", "a")]),
  ])
  span = Span { oldest: 0, newest: 1 }
  reuse = Reuse.of(history, span, 1, [], ["a/own", "a/sub", "a", "b"], ["a/moved_early", "b/x"])
  expect reuse.is_reused == Map.of_pairs([("a", true), ("a/own", false), ("a/moved_early", false)])
  expect reuse.covers(each("a", "a/x", "a/sub/x"))
  expect not reuse.covers(each("a/own/x", "a/moved_early", "b/x", "x"))
}

fn plan_between(history: History, folder: Folder, from: Size, to: Size) -> Plan? {
  folders = model_folders(folder, history.releases[from]).map(path => "{path}/")
  tree = tree_of((folder.files.map((path, content) => "{path}={content}") + folders).join(" "))
  plan.make(history, identify.assume(tree, from), tree.folders, to) catch _ { none }
}

// Whether a rollback of this upgrade would stop at a new file, or else say that it stays.
fn Plan.notices(self, path: Str) -> Bool {
  @reuse.covers(path) or @new_folders.any(folder => {
    path.starts_with("{folder.path}/") and not @old_folders.has(folder.path)
  })
}

// The folder is upgraded at once or with a stop, gets a new file, and is rolled back all the way.
fn check_new_files(seed: u64) {
  var rng = random.new(seed)
  history = random_history(edit rng, 2 + rng.below(3))
  (releases, stop) = (history.releases, rng.below(history.newest()))
  original = random_folder(edit rng, releases[0])
  between = model_upgrade(releases[..stop + 1], original) else return
  first = plan_between(history, original, 0, stop) else return
  second = plan_between(history, between, stop, history.newest()) else return
  declared = releases[history.newest()].layout.folders
  for source in model_folders(original, releases[0]) {
    for name in ["new.gc", "new.lc", "sub/new.gc", "d/new.gc"] {
      path = model_place(releases, "{source}/{name}")

      // A subfolder that the source doesn't have is no reason to doubt one that's declared.
      if name.has('/') and declared.has(path.cut_last('/').0) { continue }
      if model_place(releases, path) != path { expect first.notices(path) or second.notices(path) }
    }
  }
}

test "a rollback notices each new file that the next upgrade would take for another folder's" (
  seed: u64,
) {
  for round in 0..20 { check_new_files(seed +% u64(round)) }
}

test "a rollback notices a new file in a subfolder that's lost while its parent has another name" {
  seed: u64 = each(15517696102988061504, 12336939617338511467)
  for round in 0..20 { check_new_files(seed + u64(round)) }
}

test "a new file stops a rollback just if its folder is reused or mixed" (seed: u64) {
  var rng = random.new(seed)
  for _ in 0..20 {
    history = random_history(edit rng, 2 + rng.below(3))
    releases = history.releases
    original = random_folder(edit rng, releases[0])
    upgraded = model_upgrade(releases, original) else continue
    made = plan_between(history, original, 0, history.newest()) else continue
    for folder in model_folders(upgraded, releases[history.newest()]) {
      path = "{folder}/new"
      expect made.reuse.covers(path)
        == (model_place(releases, path) != path or model_is_mixed(releases, original, path))
    }
  }
}
