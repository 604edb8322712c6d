// The folders whose names an upgrade uses again, as when two swap names. A path in one of those
// means one thing before the upgrade and another after it. So does one in a mixed folder, which is
// only partly emptied, and gets another folder's files.
import ./folders { factory_folders }
import ./history { History }
import ./identify { Span }
import ./paths
import ./release { Release }

// The innermost path that's listed decides. So a folder is only listed if it differs from its
// parent, and a file only if the upgrade leaves it in a reused folder.
pub data Reuse { is_reused: Map<Text, Bool> = Map() }

// Whether `path` is a reused folder, or is in one and wasn't left there by the upgrade.
pub fn Reuse.covers(self, path: Str) -> Bool {
  if @is_empty() { return false }
  if @is_reused.get(path) is some(own) { return own }
  for folder in paths.folders_above(path) {
    if @is_reused.get(folder) is some(inherited) { return inherited }
  }

  false
}

pub fn Reuse.is_empty(self) -> Bool { @is_reused.is_empty() }

// Lets these files stay where they are, even in a reused folder.
pub fn Reuse.exempt(edit self, files: [Text]) {
  for path in files { @is_reused[path] = false }
}

// Exempts just those files that need it, so that the list stays short.
fn Reuse.exempt_covered(edit self, files: [Text]) {
  for path in files {
    if not path.ends_with("/") and @covers(path) { @is_reused[path] = false }
  }
}

// Counts these folders as reused too. `kept` is all that the upgrade leaves in place, and has
// folders with a slash.
pub fn Reuse.add(edit self, folders: Set<Text>, kept: [Text]) {
  if folders.is_empty() { return }
  for folder in folders { @is_reused[folder] = true }
  @exempt_covered(kept)
}

// `existing` are the present tree's folders, `folders` are those of the upgraded one, and `staying`
// are the files that don't move.
pub fn Reuse.of(
  history: History,
  span: Span,
  target: Size,
  existing: [Text],
  folders: [Text],
  staying: [Text],
) -> Reuse {
  layout = history.releases[target].layout
  filled = filled_folders(history, span, target, existing)
  var mixed = Set<Text>(), lost = Set<Text>()
  for folder in layout.folders.keys().filter(each => filled.has(each)) {
    losses = losses_of(history, folder, target)
    if losses.is_split { mixed.add(folder) }
    lost.add_all(losses.subfolders)
  }

  // What's sent into a folder may yet bring back the name of a subfolder that has left it.
  lost = lost.difference(Set.of(folders))

  var reuse = Reuse {}
  for folder in (folders + lost.keys()).sorted() {
    is_mixed = layout.home_of("{folder}/") is some(home) and mixed.has(home)
    is_reused = is_mixed or lost.has(folder) or is_vacated(history, span, target, folder)
    if is_reused != reuse.covers(folder) { reuse.is_reused[folder] = is_reused }
  }

  reuse.exempt_covered(staying)
  reuse
}

fn leaves(history: History, folder: Str, from: Size, to: Size) -> Bool {
  history.route("{folder}/", from, to) != "{folder}/"
}

// Whether the upgrade moves all that's directly in the folder away.
pub fn is_vacated(history: History, span: Span, target: Size, folder: Str) -> Bool {
  for layout in span.oldest..=span.newest {
    if leaves(history, folder, layout, target) { return true }
  }

  false
}

// Returns the folders into which the upgrade sends files that were directly in another.
fn filled_folders(history: History, span: Span, target: Size, existing: [Text]) -> Set<Text> {
  var filled = Set<Text>()
  for layout in span.oldest..target {
    var sources = history.releases[layout].layout.folders.keys()
    if layout <= span.newest { sources.extend(existing) }
    for source in sources {
      for place in history.releases[layout + 1].layout.places_for(source) {
        folder = history.route(place, layout + 1, target)
        if folder != "{source}/" { filled.add(folder.trim_suffix("/")) }
      }
    }
  }

  filled
}

// What the releases take out of a folder that they don't empty.
data Losses { is_split: Bool = false, subfolders: Set<Text> = Set() }

// The folder may have another name on the way. The releases before the upgrade count too, since one
// rollback can follow another.
fn losses_of(history: History, folder: Str, target: Size) -> Losses {
  var losses = Losses {}
  for start in 0..target {
    if leaves(history, folder, start, target) { continue }
    for layout in start..target {
      place = history.route("{folder}/", start, layout)
      (current, next) = (history.releases[layout].layout, history.releases[layout + 1].layout)
      if next.places_for(place.trim_suffix("/")).size > 1 { losses.is_split = true }
      for declared in current.folders.keys() + next.folders.keys() {
        name = declared.strip_prefix(place) else continue
        subfolder = "{folder}/{name}"
        if leaves(history, subfolder, start, target) { losses.subfolders.add(subfolder) }
      }
    }
  }

  losses
}

// Whether an earlier release had a different folder by this name than the last one has. `own` has
// each one's folders. A customer's counts too, if a release takes it out of its parent.
fn has_namesake(releases: [Release], own: [Set<Text>], folder: Str) -> Bool {
  (path, parent) = ("{folder}/", "{folder.cut_last('/').0}/")
  for index in 1..releases.size {
    layout = releases[index].layout
    if layout.route(path) == path { continue }
    if not own[index - 1].has(folder) and layout.route(parent) != parent { continue }

    var place = path
    for later in releases[index..] { place = later.layout.route(place) }
    if place != path { return true }
  }

  false
}

// Returns the folders that the last release adds to the layout `start`, under names that earlier
// ones had for others, which a rollback may bring back. `made` are the folders that the upgrade
// makes.
pub fn namesakes(releases: [Release], start: Size, made: [Text]) -> Set<Text> {
  own = releases.map(factory_folders)
  last = releases.size - 1
  var added = own[last].union(Set.of(made)).difference(own[start])

  // In a folder that's new or refilled, the customer may yet make one with an old subfolder's name.
  changes = releases[start + 1..].flat_map(release => release.layout.changes)
  refilled = Set.of(changes.flat_map(change => change.destinations()))
  for folder, _ in releases[last].layout.folders {
    if releases[start].layout.folders.has(folder) and not refilled.has(folder) { continue }
    for earlier in own {
      added.add_all(
        earlier.filter(path => paths.is_inside(path, folder) and not own[last].has(path))
      )
    }
  }

  added.filter(folder => has_namesake(releases, own, folder))
}
