// Compares the direct plan with the model on paper, on generated releases and folders.
import random
import ./generators { random_folder, random_history }
import ./history { History }
import ./identify
import ./model { Folder, model_folders, model_upgrade }
import ./outcome { Conflicts }
import ./plan
import ./samples { tree_of }

// Makes the direct plan, and carries it out on paper. Returns none if it's refused.
fn direct_upgrade(history: History, folder: Folder) -> (Map<Text, Text>, Set<Text>)? {
  words = folder.files.map((path, content) => "{path}={content}") + folder.empty_folders
  tree = tree_of(words.join(" "))
  made = plan.make(
    history,
    identify.assume(tree, 0),
    tree.folders,
    history.newest(),
  ) catch Conflicts(_) {
    return none
  }

  var placed = made.installs.map(install => (install.path, install.digest))
  for step in made.steps {
    if step.is_placed {
      placed.push((step.destination, folder.files[step.file.path]))
    }
  }

  files = Map.of_pairs(placed)
  expect files.size == placed.size
  remaining = tree.folders.filter(path => not made.old_folders.has(path))
  (files, Set.of(remaining + made.new_folders.map(each => each.path)))
}

test "the direct plan gives the tree that applying each release in turn does" (seed: u64) {
  var rng = random.new(seed)
  history = random_history(edit rng, 2 + rng.below(4))
  for _ in 0..10 {
    folder = random_folder(edit rng, history.releases[0])
    direct = direct_upgrade(history, folder)
    if model_upgrade(history.releases, folder) is some(expected) {
      expect direct == (expected.files, model_folders(expected, history.releases[history.newest()]))
    } else {
      // Two files that meet on the way are no obstacle if one turns out to be a factory version.
      expect direct is none or folder.files.any((path, content) => {
        direct is some((files, _))
          and files.get(history.route(path, 0, history.newest())) != content
      })
    }
  }
}
