// The direct plan: what to do with each file and folder, so as to get to the upgraded tree at once.
import ./folders { Models, upgraded_folders }
import ./history { History }
import ./identify { Located, Present }
import ./outcome { Conflict, Conflicts, upgraded_files }
import ./paths
import ./release { Digest }
import ./tree { Content }

// A file that isn't placed at its destination is set aside, in the rollback record.
pub data Step { file: Located, destination: Text, is_placed: Bool }

// `model` is the existing folder whose owner and permissions the new file or folder gets.
pub data Install { path: Text, digest: Digest, model: Text }
pub data NewFolder { path: Text, model: Text }

pub data Plan {
  target: Size,
  steps: List<Step>,
  installs: List<Install>,

  // Both are sorted, so a folder comes before those inside it.
  new_folders: List<NewFolder>,
  old_folders: List<Text>,
}

pub fn Step.stays(self) -> Bool { @is_placed and @destination == @file.path }

pub fn Plan.is_empty(self) -> Bool {
  @steps.all(step => step.stays())
    and @installs.is_empty()
    and @new_folders.is_empty()
    and @old_folders.is_empty()
}

// Returns the paths of the files that belong at the same place as another. Those have to be read
// before planning, or identical copies would count as a conflict.
pub fn rivals(history: History, files: [Located], target: Size) -> Set<Text> {
  var first_at = Map<Text, Text>(), found = Set<Text>()
  for file in files {
    first = first_at.get_or_insert(history.carry(file.path, file.layout, target), file.path)
    if first != file.path { found.extend([first, file.path]) }
  }

  found
}

// Gives each upgraded file to one of the present files that has its contents and belongs at its
// path, and leaves in `unfilled` those that none has. A file that's already there comes first.
fn assign(files: [Located], destinations: [Text], edit unfilled: Map<Text, Content>) -> List<Step> {
  var steps = List<Step>()
  for index, file in files {
    destination = destinations[index]
    is_placed = destination == file.path and unfilled.get(destination) == file.content
    if is_placed { _ = unfilled.swap_remove(destination) }
    steps.push(Step { file, destination, is_placed })
  }

  for edit step in steps {
    if not step.is_placed and unfilled.get(step.destination) == step.file.content {
      _ = unfilled.swap_remove(step.destination)
      step.is_placed = true
    }
  }

  steps
}

// Returns the first release that changes a folder at or behind this link. Links aren't followed, so
// the files there couldn't be moved.
fn release_behind_link(history: History, link: Located, target: Size) -> Size? {
  for index in link.layout..target {
    path = history.carry(link.path, link.layout, index)
    changes = history.releases[index + 1].layout.changes
    if changes.any(change => paths.is_at_or_inside(change.source(), path)) { return index + 1 }
  }

  none
}

// A link may stand for a folder, such as one for results on another disk, as long as the upgrade
// has nothing to put in it.
fn obstacles(
  history: History,
  steps: [Step],
  upgraded: Map<Text, Content>,
  folders: Set<Text>,
  target: Size,
) -> List<Conflict> {
  occupied = tree.folders_holding(upgraded.keys() + folders.keys())
  var conflicts = List<Conflict>()
  for step in steps {
    is_link = step.file.content is :link(_)
    needed = if is_link { occupied.has(step.destination) } else { folders.has(step.destination) }
    if is_link and release_behind_link(history, step.file, target) is some(release) {
      conflicts.push(:linked_folder(step.file.path, release))
    } else if step.is_placed and needed {
      conflicts.push(:blocks_folder(step.file.path, step.destination))
    }
  }

  conflicts
}

// `existing` lists the folders that the data folder has now.
pub fn make(history: History, present: Present, existing: [Text], target: Size) -> Plan {
  upgraded = upgraded_files(history, present.files, target)
  destinations = present.files.map(file => history.carry(file.path, file.layout, target))
  var unfilled = copy upgraded
  steps = assign(present.files, destinations, edit unfilled)

  folders = upgraded_folders(history, upgraded.keys(), present.empty_folders, target)
  var conflicts = obstacles(history, steps, upgraded, folders, target)
  for path, _ in unfilled {
    if folders.has(path) { conflicts.push(:blocks_folder(path, path)) }
  }

  if not conflicts.is_empty() { fail Conflicts { all: conflicts } }

  var models = Models.of(existing)
  for step in steps { models.note_move(step.file.path, step.destination) }
  for folder in present.empty_folders {
    models.note_move(folder.path, history.carry(folder.path, folder.layout, target))
  }

  var installs = List<Install>()
  for path, digest in history.releases[target].factory {
    if unfilled.has(path) {
      installs.push(Install { path, digest, model: models.above(path) })
    }
  }

  missing = folders.difference(Set.of(existing)).filter(path => not upgraded.has(path))
  Plan {
    target,
    steps,
    installs,
    new_folders: missing.keys()
      .sorted()
      .map(path => NewFolder { path, model: models.above("{path}/") }),
    old_folders: existing.filter(path => not folders.has(path)).sorted(),
  }
}
