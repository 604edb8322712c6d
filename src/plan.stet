// The direct plan: what to do with each file and folder, so as to get to the upgraded tree at once.
import ./assignment { Assignment, Step, assign, is_filled, places_once }
import ./donors { Donors }
import ./history { History }
import ./identify { Located, Present }
import ./outcome {
  Conflict, Conflicts, is_customers, is_protected, is_upgrade, place_of, upgraded_tree,
}
import ./paths { lies_in }
import ./release { Digest, is_copy_path }
import ./reuse { Reuse }
import ./tree { Content, are_told_apart }

// `donor` is the existing folder whose owner and permissions the new file or folder gets. A file
// that `replaces` an old default gets that one's instead.
pub data Install { path: Text, digest: Digest, donor: Text, replaces: Text? }
pub data NewFolder { path: Text, donor: Text }

pub data Plan {
  start: Size,  // the oldest layout that the folder is in
  target: Size,
  steps: List<Step>,
  installs: List<Install>,

  // Both are sorted, so a folder comes before those inside it. A reused folder that takes over from
  // another is in both, and only has its owner and permissions changed.
  new_folders: List<NewFolder>,
  old_folders: List<Text>,
  reuse: Reuse,

  // The files that stay where they are, and the folders that both trees have, with a slash.
  kept: List<Text>,
}

pub fn Plan.is_empty(self) -> Bool {
  @steps.all(step => step.stays())
    and @installs.is_empty()
    and @new_folders.is_empty()
    and @old_folders.is_empty()
}

// Returns the paths of the files that belong at the same place as another. Those have to be read
// before planning, or identical copies would count as a conflict.
pub fn rivals(history: History, files: [Located], target: Size) -> Set<Text> {
  var first_at = Map<Text, Text>(), found = Set<Text>()
  for file in files {
    first = first_at.get_or_insert(history.route(file.path, file.layout, target), file.path)
    if first != file.path { found.extend([first, file.path]) }
  }

  found
}

// Returns the first release that changes a folder at or behind this link. Links aren't followed, so
// the files there couldn't be moved.
pub fn release_behind_link(history: History, link: Located, target: Size) -> Size? {
  for index in link.layout..target {
    path = history.route(link.path, link.layout, index)
    if history.releases[index + 1].layout.changes_folder(path) { return index + 1 }
  }

  none
}

// A link may stand for a folder, such as one for results on another disk, as long as the upgrade
// has nothing to put in it.
fn obstacles(
  history: History,
  assignment: Assignment,
  folders: Set<Text>,
  target: Size,
) -> List<Conflict> {
  claim if result.is_empty() {
    every path, _ in assignment.unfilled { not folders.has(path) }
  }

  occupied = tree.folders_holding(assignment.upgraded.keys() + folders.keys())
  var conflicts = List<Conflict>()
  for step in assignment.steps {
    is_link = step.file.content is :link(_)
    needed = if is_link { occupied.has(step.destination) } else { folders.has(step.destination) }
    if is_link and release_behind_link(history, step.file, target) is some(release) {
      conflicts.push(:linked_folder(step.file.path, release))
    } else if step.stays() and needed {
      conflicts.push(:file_and_folder(step.destination))
    } else if step.is_placed and needed {
      conflicts.push(:blocks_folder(step.file.path, step.destination))
    }
  }

  for path, _ in assignment.unfilled {
    if folders.has(path) { conflicts.push(:file_and_folder(path)) }
  }

  conflicts
}

// Whether there's a step for each file, which knows where the releases put it.
spec fn covers(steps: [Step], history: History, files: [Located], target: Size) -> Bool {
  require target < history.releases.size

  steps.size == files.size and every i in 0..files.size {
    steps[i].file == files[i] and steps[i].destination == place_of(history, files[i], target)
  }
}

fn unplaced_steps(history: History, files: [Located], target: Size) -> List<Step> {
  require target < history.releases.size
  claim covers(result, history, files, target) and every step in result { not step.is_placed }

  var steps = List<Step>()
  for file in files {
    steps.push(Step { file, destination: history.route(file.path, file.layout, target) })
  }

  steps
}

spec fn installs_just(installs: [Install], files: Map<Text, Content>) -> Bool {
  (every install in installs { files.get(install.path) == Content.hashed(install.digest) })
    and every path, _ in files {
      any install in installs { install.path == path }
    }
}

// Returns the path of a file that's set aside, for each destination that has one. Of several, one
// that's already there comes first.
fn set_aside_at(steps: [Step]) -> Map<Text, Text> {
  var found = Map<Text, Text>()
  for step in steps {
    if step.is_placed { continue }
    if step.file.path == step.destination or not found.has(step.destination) {
      found[step.destination] = step.file.path
    }
  }

  found
}

fn installs_for(unfilled: Map<Text, Content>, steps: [Step], donors: Donors) -> List<Install> {
  claim installs_just(result, unfilled)

  replaced = set_aside_at(steps)
  var installs = List<Install>()
  for path, content in unfilled {
    :hashed(digest) = content else panic("only a factory file has no present file to fill it")
    installs.push(Install { path, digest, donor: donors.above(path), replaces: replaced.get(path) })
  }

  installs
}

// Returns the plan's new folders and its old ones.
fn folder_changes(
  existing: [Text],
  wanted: Set<Text>,
  donors: Donors,
) -> (List<NewFolder>, List<Text>) {
  claim every folder in result.0 { wanted.has(folder.path) }
  claim every path in existing { wanted.has(path) or result.1.has(path) }

  missing = wanted.difference(Set.of(existing)).keys()
  unwanted = existing.filter(path => not wanted.has(path))
  handed_over = existing.filter(path => wanted.has(path) and donors.above("{path}/") != path)
  made = (missing + handed_over).sorted()
  (
    made.map(path => NewFolder { path, donor: donors.above("{path}/") }),
    (unwanted + handed_over).sorted(),
  )
}

// Whether the plan leaves exactly these files, and moves none onto another.
pub spec fn yields(plan: Plan, files: Map<Text, Content>) -> Bool {
  places_once(plan.steps)
    and (every step in plan.steps {
      if step.is_placed { files.get(step.destination) == step.file.content }
    })
    and (every install in plan.installs {
      files.get(install.path) == Content.hashed(install.digest)
        and not is_filled(plan.steps, install.path)
    })
    and every path, _ in files {
      is_filled(plan.steps, path) or any install in plan.installs { install.path == path }
    }
}

// Whether the plan puts this file, or an identical one, where the releases say that it belongs.
spec fn preserves(plan: Plan, history: History, file: Located, target: Size) -> Bool {
  require target < history.releases.size

  any step in plan.steps {
    step.is_placed
      and step.destination == place_of(history, file, target)
      and step.file.content == file.content
  }
}

// `existing` lists the folders that the data folder has now.
pub fn make(history: History, present: Present, existing: [Text], target: Size) -> Plan {
  require target < history.releases.size, present.files.all(file => file.layout <= target)
  proved require are_told_apart(present.contents())

  // **Calibration and measurement files survive.**
  claim if succeeds {
    every file in present.files {
      if is_protected(history, file) { preserves(result, history, file, target) }
    }
  }

  // **Edits are kept.** So is every other file that isn't a known factory version.
  claim if succeeds {
    every file in present.files {
      if is_customers(history, file, target + 1) { preserves(result, history, file, target) }
    }
  }

  // **Nothing is installed where one of those belongs,** or where it needs a folder.
  claim if succeeds {
    every file in present.files {
      every install in result.installs {
        if is_customers(history, file, target + 1) {
          place = place_of(history, file, target)
          install.path != place and not lies_in(place, install.path)
        }
      }
    }
  }

  // **What's installed is the target's version,** under its own name or as a copy.
  claim if succeeds {
    every install in result.installs {
      any path, digest in history.releases[target].factory {
        install.digest == digest and (install.path == path or is_copy_path(install.path, path))
      }
    }
  }

  // **A file that wasn't read is never set aside,** as a factory file or as another's copy.
  claim if succeeds {
    every step in result.steps { step.is_placed or step.file.content is :hashed(_) }
  }

  // **No folder is left where a file has to go.**
  claim if succeeds {
    every step in result.steps {
      if step.is_placed and existing.has(step.destination) {
        result.old_folders.has(step.destination)
      }
    }
  }

  // Nor is one made there, or kept by being in both lists.
  claim if succeeds {
    every step in result.steps {
      every folder in result.new_folders { not step.is_placed or folder.path != step.destination }
    }
  }

  // **The plan is the upgrade.** in_turn.stet shows that applying each release gives the same.
  claim if succeeds {
    covers(result.steps, history, present.files, target)
      and if upgraded_tree(history, present, target) returns outcome {
        is_upgrade(history, present.files, target, outcome) and yields(result, outcome.files)
      }
  }

  upgraded = upgraded_tree(history, present, target)
  assignment = assign(unplaced_steps(history, present.files, target), upgraded.files)
  var folders = upgraded.folders
  conflicts = obstacles(history, assignment, folders, target)
  if not conflicts.is_empty() { fail Conflicts { all: conflicts } }

  // Only a link can now be at a folder's path, and it stands for that folder.
  folders.retain(path => not upgraded.files.has(path))
  staying = assignment.steps.filter(step => step.stays()).map(step => step.file.path)
  reuse = Reuse.of(history, present.span, target, existing, folders.keys(), staying)
  donors = Donors.of(history, present, assignment.steps, existing, target)
  (new_folders, old_folders) = folder_changes(existing, folders, donors)
  Plan {
    start: present.span.oldest,
    target,
    steps: assignment.steps,
    installs: installs_for(assignment.unfilled, assignment.steps, donors),
    new_folders,
    old_folders,
    reuse,
    kept: staying + existing.filter(path => folders.has(path)).map(path => "{path}/"),
  }
}
