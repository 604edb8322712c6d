// A slow model of the rules, which applies each release in turn. Tests compare the program with it,
// so it calls none of the program's code, and only reads the fields of its releases.
import ./layout { Change }
import ./release { Release }

pub data Folder { files: Map<Text, Text>, empty_folders: List<Text> }

// Returns the folder that a change applies to, and then where it sends `*.gc` and where the rest.
// A retired folder has no such targets.
fn model_change(change: Change) -> (Text, List<Text>) {
  match change {
    :move(it) => (it.folder, [it.to, it.to])
    :split(it) => (it.folder, it.into.map(part => part.to))
    :retire(it) => (it.folder, [])
  }
}

pub fn model_route(release: Release, path: Str) -> Text {
  for change in release.layout.changes {
    (source, targets) = model_change(change)
    rest = path.strip_prefix("{source}/") else continue
    [for_gc, for_others] = targets else return "retired/{release.layout.release}/{path}"
    if targets.any(to => to.starts_with("{source}/") and path.starts_with("{to}/")) { return path }
    return "{if rest.cut('/').0.ends_with(".gc") { for_gc } else { for_others }}/{rest}"
  }

  path
}

// Where the releases put a file that's at `path` in the first one's layout.
pub fn model_place(releases: [Release], path: Str) -> Text {
  var place: Text = path
  for release in releases[1..] { place = model_route(release, place) }
  place
}

// The folders that the releases put an x.gc and a y.lc in, if both start in `folder`.
fn model_homes(releases: [Release], folder: Str) -> List<Text> {
  ["x.gc", "y.lc"].map(name => Text(model_place(releases, "{folder}/{name}").cut_last('/').0))
}

// Whether the releases only partly empty the declared folder that `path` ends up in, and send
// another folder's files directly into it. A folder is followed by its y.lc, which no split picks.
pub fn model_is_mixed(releases: [Release], original: Folder, path: Str) -> Bool {
  declared = releases[releases.size - 1].layout.folders.keys()
  home = declared.filter(it => path.starts_with("{it}/")).max_by(it => it.size) else return false
  var is_partly_emptied = false, is_filled = false
  for from in 0..releases.size - 1 {
    later = releases[from..]
    if model_homes(later, home)[1] == home {
      for end in 2..=later.size {
        places = model_homes(later[..end], home)
        if places[0] != places[1] { is_partly_emptied = true }
      }
    }

    var sources = later[0].layout.folders.keys()
    if from == 0 { sources.extend(model_folders(original, later[0]).keys()) }
    entered = sources.filter(it => it != home).flat_map(it => model_homes(later[..2], it))
    if entered.any(it => model_homes(later[1..], it)[1] == home) { is_filled = true }
  }

  is_partly_emptied and is_filled
}

fn model_has_folder(release: Release, folder: Str) -> Bool {
  model_folders(Folder { files: release.factory, empty_folders: [] }, release).has(folder)
}

// Whether `path` is in a folder that the releases add, and one of them had another of that name.
// That leaves out a folder that the upgrade itself empties, where a subfolder may stay.
pub fn model_has_namesake(releases: [Release], path: Str) -> Bool {
  for at, byte in path.bytes {
    if byte != '/' or model_has_folder(releases[0], path[..at]) { continue }
    inside = "{path[..at]}/y.lc"
    if model_place(releases, inside) != inside { continue }
    for index, release in releases {
      if model_has_folder(release, path[..at])
          and model_place(releases[index..], inside) != inside {
        return true
      }
    }
  }

  false
}

pub fn model_protects(release: Release, path: Str) -> Bool {
  homes = release.layout.folders.keys().filter(folder => path.starts_with("{folder}/"))
  home = homes.max_by(folder => folder.size) else return path.starts_with("retired/")
  release.layout.folders[home] is :calibration
}

// Whether a release would stop protecting a file that's at `path` in the first one's layout.
fn model_exposes(releases: [Release], path: Str) -> Bool {
  for index in 1..releases.size {
    was_protected = model_protects(releases[index - 1], model_place(releases[..index], path))
    place = model_place(releases[..index + 1], path)
    if was_protected and not model_protects(releases[index], place) { return true }
  }

  false
}

// Whether a release has emptied `path`, and none has since filled its folder or started it afresh.
pub fn model_is_left_over(releases: [Release], path: Str) -> Bool {
  for index in reverse 1..releases.size {
    (previous, release) = (releases[index - 1], releases[index])
    for folder in release.layout.folders.keys().filter(it => path.starts_with("{it}/")) {
      is_filled = release.layout.changes.any(change => model_change(change).1.has(folder))
      is_emptied = not model_route(release, "{folder}/").starts_with("{folder}/")
      if is_filled or is_emptied or not previous.layout.folders.has(folder) { return false }
    }

    if model_route(release, path) != path { return true }
  }

  false
}

// Finds the old places of a new file, or of a folder whose path ends with a slash, by trying each
// ending of its path in each of the folders of `start`. A release takes off one `d` at most.
pub fn model_old_places(history: [Release], path: Str, start: Size = 0) -> List<Text> {
  if path.starts_with("retired/") { return [] }
  releases = history[start..]
  var endings: List<Text> = [path]
  for at, byte in path.bytes {
    if byte == '/' { endings.push(path[at + 1..]) }
  }

  declared = releases[0].layout.folders.keys()
  var places = Set<Text>()
  for folder in declared {
    var offered = List<Text>()
    for depth in 0..releases.size {
      offered.append(endings.map(ending => "{folder}/{"d/".repeat(depth)}{ending}"))
    }

    offered.retain(place => {
      declared.all(other => other.size <= folder.size or not place.starts_with("{other}/"))
        and model_place(releases, place) == path
        and not model_exposes(releases, place)
        and not model_is_left_over(history[..start + 1], place)
    })

    fewest = offered.map(place => place.count("/")).min() else continue
    places.extend(offered.filter(place => place.count("/") == fewest))
  }

  places.keys().sorted()
}

// Returns the path and contents of each file that the release may install, copies included.
pub fn model_defaults(release: Release) -> List<(Text, Text)> {
  copies = release.factory.map((path, content) => ("{path}.factory", content))
  release.factory.map((path, content) => (path, content))
    + copies.filter(((path, _)) => not release.factory.has(path))
}

// Installs each release, as its own installer would. Returns none if one of them has to give up.
pub fn model_upgrade(releases: [Release], take folder: Folder) -> Folder? {
  var shipped = List<(Text, Text)>()
  for index, release in releases {
    var moved = Map<Text, Text>()
    for path, content in folder.files {
      was_protected = index > 0 and model_protects(releases[index - 1], path)
      if index > 0 and not was_protected and shipped.has((path, content)) { continue }
      to = model_route(release, path)
      if was_protected and not model_protects(release, to) { return none }

      now_shipped = shipped.map(((at, version)) => (model_route(release, at), version))
      is_factory = (now_shipped + model_defaults(release)).has((to, content))
      if is_factory and not model_protects(release, to) { continue }
      if moved.get_or_insert(to, content) != content { return none }
    }

    shipped = shipped.map(((at, version)) => (model_route(release, at), version))
    shipped.append(model_defaults(release))
    for path, content in release.factory { _ = moved.get_or_insert(path, content) }

    folder.files = moved
    folder.empty_folders = folder.empty_folders.map(path => model_route(release, path))
    folders = model_folders(folder, release)
    if folder.files.any((path, _) => folders.has(path)) { return none }
    for path, content in release.factory {
      beside = "{path}.factory"
      is_taken = folder.files.has(beside) or folders.has(beside)
      if folder.files[path] != content and not is_taken { folder.files[beside] = content }
    }
  }

  folder
}

pub fn model_folders(folder: Folder, release: Release) -> Set<Text> {
  declared = release.layout.folders.keys().map(path => "{path}/")
  var found = Set<Text>()
  for path in folder.files.keys() + folder.empty_folders + declared {
    for at, byte in path.bytes {
      if byte == '/' { found.add(path[..at]) }
    }
  }

  found
}
