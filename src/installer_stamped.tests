// Identifies the folders that a generated installer leaves, where each release has files that name
// it. installer.tests has releases without those.
import random
import ./generators { file_names, pick, random_history }
import ./history { History }
import ./identify { Unclear }
import ./model { Folder, model_protects, model_route, model_upgrade }
import ./outcome { upgraded_tree }
import ./samples { tree_of }
import ./tree { Content }

// Gives each release two files of its own, one that its installer replaces first and one last.
fn with_stamps(history: History) -> History {
  var releases = copy history.releases
  for edit release in releases {
    for name in ["first", "last"] { release.factory[name] = release.layout.release }
  }

  History.of(releases)
}

fn check_after_installer(seed: u64) {
  var rng = random.new(seed)
  history = with_stamps(random_history(edit rng, 2 + rng.below(4)))
  releases = history.releases
  var original = Folder { files: releases[0].factory, empty_folders: [] }
  for number, folder in releases[0].layout.folders.keys() {
    original.files["{folder}/{pick(edit rng, file_names)}"] = "mine{number}"
  }

  expected = model_upgrade(releases, original) else return
  reached = rng.below(history.newest())
  before = model_upgrade(releases[..reached + 1], original) else return
  next = releases[reached + 1]
  is_halfway = rng.below(2) == 0
  var files = Map<Text, Text>()
  for path, content in before.files {
    is_moved = is_halfway and rng.below(2) == 0
    to = if is_moved { model_route(next, path) } else { path }

    // A factory file that's now in a protected folder would rightly be kept from then on.
    has_arrived = is_halfway and to == model_route(next, path)
    if not content.starts_with("mine") and has_arrived and model_protects(next, to) { continue }
    if files.has(to) { return }  // No installer moves one file over another.
    files[to] = content
  }

  if is_halfway { files["first"] = next.layout.release }

  // Without the release's empty folders, a finished folder can be just like a halfway one.
  own_folders = releases[reached].layout.folders.keys().map(folder => "{folder}/")
  for has_own_folders in [true, false] {
    var words = files.map((path, content) => "{path}={content}")
    if has_own_folders { words.extend(own_folders) }
    tree = tree_of(words.join(" "))
    present = identify.identify(history, tree) catch Unclear(_) {
      expect is_halfway or own_folders.any(folder => not tree.folders.has(folder.trim_suffix("/")))
      continue
    }

    expect upgraded_tree(history, present, history.newest()).files
      == Map.of_pairs(expected.files.map((path, content) => (path, Content.hashed(content))))
  }
}

test "a folder that an installer left anywhere gets the model's tree, or is refused" (seed: u64) {
  check_after_installer(seed)
}

test "an installer's folder is upgraded rightly if a default is where an equal one became protected" {
  check_after_installer(17179869211)
}

test "an installer's folder is upgraded rightly if a subfolder has returned to a name given up" {
  check_after_installer(7083443434089289387)
}

test "an installer's folder is upgraded rightly if a default moved to where an equal one once was" {
  check_after_installer(14289300334695735681)
}
