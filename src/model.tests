// Compares the direct plan with a slow model that applies each release in turn, on generated
// releases and folders. The model calls none of the program's code.
import random { Rng }
import ./history { History }
import ./identify { Unclear }
import ./layout { Change, Kind }
import ./outcome { Conflicts, upgraded_tree }
import ./plan
import ./release { Release }
import ./samples { move, numbered, retire, split, tree_of }
import ./tree { Content }

// There are few names and contents, so that files often meet and names are often used again.
const folder_names: List<Text> = ["a", "b", "c", "a/d", "e/f"]
pub const file_names: List<Text> = ["x.gc", "y.lc", "sub/x.gc"]
const contents: List<Text> = ["one", "two", "three"]

pub fn pick(edit rng: Rng, choices: [Text]) -> Text { choices[rng.below(choices.size)] }

fn random_release(edit rng: Rng, earlier: [Release], names: [Text]) -> Release {
  var changes = List<Change>()
  if earlier.last() is some(previous) {
    for folder in reverse previous.layout.folders.keys().sorted() {
      (first, second) = (pick(edit rng, names), pick(edit rng, names))
      match rng.below(6) {
        0 | 1 => changes.push(move(folder, first))
        2 => changes.push(split(folder, [("*.gc", first), ("*", second)]))
        3 => changes.push(retire(folder))
        else => {}
      }
    }
  }

  var release = numbered(earlier.size, "", changes)
  for folder in names {
    if rng.below(4) == 0 { continue }
    kind: Kind = if rng.below(4) == 0 { :calibration } else { :methods }
    release.layout.folders[folder] = kind
    if kind is :methods and rng.below(3) > 0 {
      release.factory["{folder}/{pick(edit rng, file_names)}"] = pick(edit rng, contents)
    }
  }

  release
}

// Whether the folder is, holds or is inside one that a change has applied to.
fn is_given_up(name: Str, releases: [Release]) -> Bool {
  sources = releases.flat_map(each => each.layout.changes.map(change => "{change.source()}/"))
  sources.any(source => source.starts_with("{name}/") or "{name}/".starts_with(source))
}

// Draws each release again until it's one that the program accepts.
pub fn random_history(edit rng: Rng, count: Int, reuses_names: Bool = true) -> History {
  var releases = List<Release>()
  while releases.size < count {
    names = folder_names.filter(name => reuses_names or not is_given_up(name, releases))
    release = random_release(edit rng, releases, names)
    if not reuses_names and release.layout.folders.any((name, _) => is_given_up(name, [release])) {
      continue
    }

    _ = History.of(releases + [release]) catch _ { continue }
    releases.push(release)
  }

  History.of(releases)
}

pub data Folder { files: Map<Text, Text>, empty_folders: List<Text> }

pub fn random_folder(edit rng: Rng, first: Release) -> Folder {
  var folder = Folder { files: first.factory, empty_folders: [] }
  for _ in 0..rng.below(5) {
    path = "{pick(edit rng, folder_names)}/{pick(edit rng, file_names)}"
    folder.files[path] = pick(edit rng, contents)
  }

  folder.empty_folders.push("{pick(edit rng, folder_names)}/spare/")
  folder
}

// Edits most of the defaults that some release ships, and often gives a copy's name to a file or a
// folder, of the customer's or a release's.
pub fn contest_copies(edit rng: Rng, edit releases: List<Release>, edit folder: Folder) {
  for path in Set.of(releases.flat_map(release => release.factory.keys())) {
    if rng.below(4) > 0 {
      folder.files[path] = "edit of {path.cut_last('/').1 else path}"
    }

    index = rng.below(releases.size)
    is_shipped = releases[index].factory.has(path)
    match rng.below(12) {
      0 => folder.files["{path}.factory"] = "mine"
      1 => folder.files["{path}.factory"] = pick(edit rng, contents)
      2 => folder.files["{path}.factory/notes"] = "mine"
      3 => folder.empty_folders.push("{path}.factory/spare/")
      4 if is_shipped => releases[index].factory["{path}.factory"] = pick(edit rng, contents)
      else => {}
    }
  }
}

pub fn model_route(release: Release, path: Str) -> Text {
  for change in release.layout.changes {
    (source, targets): (Text, List<Text>) = match change {
      :move(it) => (it.folder, [it.to, it.to])
      :split(it) => (it.folder, it.into.map(part => part.to))
      :retire(it) => (it.folder, [])
    }

    rest = path.strip_prefix("{source}/") else continue
    [for_gc, for_others] = targets else return "retired/{release.layout.release}/{path}"
    if targets.any(to => to.starts_with("{source}/") and path.starts_with("{to}/")) { return path }
    return "{if rest.cut('/').0.ends_with(".gc") { for_gc } else { for_others }}/{rest}"
  }

  path
}

// Where the releases put a file that's at `path` in the first one's layout.
pub fn model_carry(releases: [Release], path: Str) -> Text {
  var place: Text = path
  for release in releases[1..] { place = model_route(release, place) }
  place
}

// The folders that the releases put an x.gc and a y.lc in, if both start in `folder`.
fn model_places(releases: [Release], folder: Str) -> List<Text> {
  ["x.gc", "y.lc"].map(name => Text(model_carry(releases, "{folder}/{name}").cut_last('/').0))
}

// Whether the releases only partly empty the declared folder that `path` ends up in, and send
// another folder's files directly into it. A folder is followed by its y.lc, which no split picks.
pub fn model_is_mixed(releases: [Release], original: Folder, path: Str) -> Bool {
  declared = releases[releases.size - 1].layout.folders.keys()
  home = declared.filter(it => path.starts_with("{it}/")).max_by(it => it.size) else return false
  var is_partly_emptied = false, is_filled = false
  for from in 0..releases.size - 1 {
    later = releases[from..]
    if model_places(later, home)[1] == home {
      for end in 2..=later.size {
        places = model_places(later[..end], home)
        if places[0] != places[1] { is_partly_emptied = true }
      }
    }

    var sources = later[0].layout.folders.keys()
    if from == 0 { sources.extend(model_folders(original, later[0]).keys()) }
    entered = sources.filter(it => it != home).flat_map(it => model_places(later[..2], it))
    if entered.any(it => model_places(later[1..], it)[1] == home) { is_filled = true }
  }

  is_partly_emptied and is_filled
}

fn model_has_folder(release: Release, folder: Str) -> Bool {
  model_folders(Folder { files: release.factory, empty_folders: [] }, release).has(folder)
}

// Whether `path` is in a folder that the releases add, and one of them had another of that name.
// That leaves out a folder that the upgrade itself empties, where a subfolder may stay.
pub fn model_has_namesake(releases: [Release], path: Str) -> Bool {
  for at, byte in path.bytes {
    if byte != '/' or model_has_folder(releases[0], path[..at]) { continue }
    inside = "{path[..at]}/y.lc"
    if model_carry(releases, inside) != inside { continue }
    for index, release in releases {
      if model_has_folder(release, path[..at])
          and model_carry(releases[index..], inside) != inside {
        return true
      }
    }
  }

  false
}

pub fn model_protects(release: Release, path: Str) -> Bool {
  homes = release.layout.folders.keys().filter(folder => path.starts_with("{folder}/"))
  home = homes.max_by(folder => folder.size) else return path.starts_with("retired/")
  release.layout.folders[home] is :calibration
}

// Whether a release would stop protecting a file that's at `path` in the first one's layout.
fn model_exposes(releases: [Release], path: Str) -> Bool {
  for index in 1..releases.size {
    was_protected = model_protects(releases[index - 1], model_carry(releases[..index], path))
    place = model_carry(releases[..index + 1], path)
    if was_protected and not model_protects(releases[index], place) { return true }
  }

  false
}

// Whether a release has emptied `path`, and none has since filled its folder or started it afresh.
pub fn model_is_left_over(releases: [Release], path: Str) -> Bool {
  for index in reverse 1..releases.size {
    (previous, release) = (releases[index - 1], releases[index])
    for folder in release.layout.folders.keys().filter(it => path.starts_with("{it}/")) {
      is_filled = release.layout.changes.any(change => change.destinations().has(folder))
      is_emptied = not model_route(release, "{folder}/").starts_with("{folder}/")
      if is_filled or is_emptied or not previous.layout.folders.has(folder) { return false }
    }

    if model_route(release, path) != path { return true }
  }

  false
}

// Finds the old places of a new file, or of a folder whose path ends with a slash, by trying each
// ending of its path in each of the folders of `start`. A release takes off one `d` at most.
pub fn model_old_places(history: [Release], path: Str, start: Size = 0) -> List<Text> {
  if path.starts_with("retired/") { return [] }
  releases = history[start..]
  var endings: List<Text> = [path]
  for at, byte in path.bytes {
    if byte == '/' { endings.push(path[at + 1..]) }
  }

  declared = releases[0].layout.folders.keys()
  var places = Set<Text>()
  for folder in declared {
    var offered = List<Text>()
    for depth in 0..releases.size {
      offered.append(endings.map(ending => "{folder}/{"d/".repeat(depth)}{ending}"))
    }

    offered.retain(place => {
      declared.all(other => other.size <= folder.size or not place.starts_with("{other}/"))
        and model_carry(releases, place) == path
        and not model_exposes(releases, place)
        and not model_is_left_over(history[..start + 1], place)
    })

    fewest = offered.map(place => place.count("/")).min() else continue
    places.extend(offered.filter(place => place.count("/") == fewest))
  }

  places.keys().sorted()
}

// Returns the path and contents of each file that the release may install, copies included.
pub fn model_defaults(release: Release) -> List<(Text, Text)> {
  copies = release.factory.map((path, content) => ("{path}.factory", content))
  release.factory.map((path, content) => (path, content))
    + copies.filter(((path, _)) => not release.factory.has(path))
}

// Installs each release, as its own installer would. Returns none if one of them has to give up.
pub fn model_upgrade(releases: [Release], take folder: Folder) -> Folder? {
  var shipped = List<(Text, Text)>()
  for index, release in releases {
    var moved = Map<Text, Text>()
    for path, content in folder.files {
      was_protected = index > 0 and model_protects(releases[index - 1], path)
      if index > 0 and not was_protected and shipped.has((path, content)) { continue }
      to = model_route(release, path)
      if was_protected and not model_protects(release, to) { return none }

      now_shipped = shipped.map(((at, version)) => (model_route(release, at), version))
      is_factory = (now_shipped + model_defaults(release)).has((to, content))
      if is_factory and not model_protects(release, to) { continue }
      if moved.get_or_insert(to, content) != content { return none }
    }

    shipped = shipped.map(((at, version)) => (model_route(release, at), version))
    shipped.append(model_defaults(release))
    for path, content in release.factory { _ = moved.get_or_insert(path, content) }

    folder.files = moved
    folder.empty_folders = folder.empty_folders.map(path => model_route(release, path))
    folders = model_folders(folder, release)
    if folder.files.any((path, _) => folders.has(path)) { return none }
    for path, content in release.factory {
      beside = "{path}.factory"
      is_taken = folder.files.has(beside) or folders.has(beside)
      if folder.files[path] != content and not is_taken { folder.files[beside] = content }
    }
  }

  folder
}

pub fn model_folders(folder: Folder, release: Release) -> Set<Text> {
  declared = release.layout.folders.keys().map(path => "{path}/")
  var found = Set<Text>()
  for path in folder.files.keys() + folder.empty_folders + declared {
    for at, byte in path.bytes {
      if byte == '/' { found.add(path[..at]) }
    }
  }

  found
}

// Makes the direct plan, and carries it out on paper. Returns none if it's refused.
fn direct_upgrade(history: History, folder: Folder) -> (Map<Text, Text>, Set<Text>)? {
  words = folder.files.map((path, content) => "{path}={content}") + folder.empty_folders
  tree = tree_of(words.join(" "))
  made = plan.make(
    history,
    identify.assume(tree, 0),
    tree.folders,
    history.newest(),
  ) catch Conflicts(_) {
    return none
  }

  var placed = made.installs.map(install => (install.path, install.digest))
  for step in made.steps {
    if step.is_placed {
      placed.push((step.destination, folder.files[step.file.path]))
    }
  }

  files = Map.of_pairs(placed)
  expect files.size == placed.size
  remaining = tree.folders.filter(path => not made.old_folders.has(path))
  (files, Set.of(remaining + made.new_folders.map(each => each.path)))
}

test "the direct plan gives the tree that applying each release in turn does" (seed: u64) {
  var rng = random.new(seed)
  history = random_history(edit rng, 2 + rng.below(4))
  for _ in 0..10 {
    folder = random_folder(edit rng, history.releases[0])
    direct = direct_upgrade(history, folder)
    if model_upgrade(history.releases, folder) is some(expected) {
      expect direct == (expected.files, model_folders(expected, history.releases[history.newest()]))
    } else {
      // Two files that meet on the way are no obstacle if one turns out to be a factory version.
      expect direct is none or folder.files.any((path, content) => {
        direct is some((files, _))
          and files.get(history.route(path, 0, history.newest())) != content
      })
    }
  }
}

// Gives each release two files of its own, one that its installer replaces first and one last.
fn with_stamps(history: History) -> History {
  var releases = copy history.releases
  for edit release in releases {
    for name in ["first", "last"] { release.factory[name] = release.layout.release }
  }

  History.of(releases)
}

fn check_after_installer(seed: u64) {
  var rng = random.new(seed)
  history = with_stamps(random_history(edit rng, 2 + rng.below(4)))
  releases = history.releases
  var original = Folder { files: releases[0].factory, empty_folders: [] }
  for number, folder in releases[0].layout.folders.keys() {
    original.files["{folder}/{pick(edit rng, file_names)}"] = "mine{number}"
  }

  expected = model_upgrade(releases, original) else return
  reached = rng.below(history.newest())
  before = model_upgrade(releases[..reached + 1], original) else return
  next = releases[reached + 1]
  is_halfway = rng.below(2) == 0
  var files = Map<Text, Text>()
  for path, content in before.files {
    is_moved = is_halfway and rng.below(2) == 0
    to = if is_moved { model_route(next, path) } else { path }

    // A factory file that's now in a protected folder would rightly be kept from then on.
    has_arrived = is_halfway and to == model_route(next, path)
    if not content.starts_with("mine") and has_arrived and model_protects(next, to) { continue }
    if files.has(to) { return }  // No installer moves one file over another.
    files[to] = content
  }

  if is_halfway { files["first"] = next.layout.release }

  // Without the release's empty folders, a finished folder can be just like a halfway one.
  own_folders = releases[reached].layout.folders.keys().map(folder => "{folder}/")
  for has_own_folders in [true, false] {
    var words = files.map((path, content) => "{path}={content}")
    if has_own_folders { words.extend(own_folders) }
    tree = tree_of(words.join(" "))
    present = identify.identify(history, tree) catch Unclear(_) {
      expect is_halfway or own_folders.any(folder => not tree.folders.has(folder.trim_suffix("/")))
      continue
    }

    expect upgraded_tree(history, present, history.newest()).files
      == Map.of_pairs(expected.files.map((path, content) => (path, Content.hashed(content))))
  }
}

test "a folder that an installer left anywhere gets the same tree, or is refused" (seed: u64) {
  check_after_installer(seed)
}

test "so does one whose factory file is where an equal one became protected" {
  check_after_installer(17179869211)
}

test "so does one whose subfolder has been carried back to a name that was given up" {
  check_after_installer(7083443434089289387)
}

test "so does one whose default was moved to where an equal one once was" {
  check_after_installer(14289300334695735681)
}
