// Which files a data folder has once it's upgraded. Each file is followed through the releases on
// paper, so that it can then be moved just once.
import ./folders { upgraded_folders }
import ./history { History, Version, known_versions_were_shipped }
import ./identify { Located, Present }
import ./paths { lies_in }
import ./release { Digest, Release }
import ./tree { Content }

pub type Fate =
  | kept(Text)     // It's the customer's, and belongs at this path.
  | factory        // It's a factory version, and gives way to the target's factory files.
  | exposed(Size)  // It's protected, and this release would put it where it no longer is.

// Something that a person has to sort out before the upgrade.
pub type Conflict =
  | same_place(first: Text, second: Text, place: Text)
  | exposed(path: Text, release: Size)
  | blocks_folder(path: Text, place: Text)  // The file would move to where a folder has to be.
  | file_and_folder(place: Text)  // A file that stays or is installed is at such a place.
  | linked_folder(path: Text, release: Size)  // The release changes a folder that's behind a link.

pub data Conflicts { all: List<Conflict> }

pub data Upgraded { files: Map<Text, Content>, folders: Set<Text> }

pub fn is_factory_file(history: History, layout: Size, path: Str, content: Content) -> Bool {
  content is :hashed(digest)
    and history.versions[layout].has(Version { path, digest })
    and not history.releases[layout].layout.protects(path)
}

pub spec fn place_of(history: History, file: Located, layout: Size) -> Text {
  require layout < history.releases.size

  history.place(file.path, file.layout, layout)
}

// Whether the file is unlike any factory version, in each layout from its own up to `end`.
pub spec fn is_customers(history: History, file: Located, end: Size) -> Bool {
  require end <= history.releases.size

  every layout in file.layout..end {
    not is_factory_file(history, layout, place_of(history, file, layout), file.content)
  }
}

pub spec fn is_protected(history: History, file: Located) -> Bool {
  require file.layout < history.releases.size

  history.releases[file.layout].layout.protects(file.path)
}

// **Only factory bytes give way.** A file is the customer's unless it was read, and a release up to
// the target lists its checksum.
pub proof fn unlisted_files_are_customers(history: History, file: Located, target: Size) {
  require target < history.releases.size
  claim is_customers(history, file, target + 1)
    or (file.content is :hashed(digest) and history.has_shipped(digest, target))

  prove every layout in file.layout..target + 1 {
    if is_factory_file(history, layout, place_of(history, file, layout), file.content) {
      file.content is :hashed(digest) and history.has_shipped(digest, target)
    }
  } by {
    if file.content is :hashed(digest) {
      known_versions_were_shipped(history, layout, Version {
        path: place_of(history, file, layout),
        digest,
      })
    }
  }
}

pub fn fate(history: History, file: Located, target: Size) -> Fate {
  require file.layout <= target < history.releases.size
  claim if result is :kept(path) {
    is_customers(history, file, target + 1) and path == place_of(history, file, target)
  }

  claim if result is :factory {
    not is_customers(history, file, target + 1) and not is_protected(history, file)
  }

  var path = file.path
  for index in file.layout..target {
    invariant path == place_of(history, file, index) and is_customers(history, file, index)
    invariant if is_protected(history, file) { history.releases[index].layout.protects(path) }

    if is_factory_file(history, index, path, file.content) { return :factory }
    (current, next) = (history.releases[index].layout, history.releases[index + 1].layout)
    routed = next.route(path)
    if current.protects(path) and not next.protects(routed) { return :exposed(index + 1) }
    path = routed
  }

  if is_factory_file(history, target, path, file.content) { :factory } else { :kept(path) }
}

pub spec fn are_not_past(files: [Located], target: Size) -> Bool {
  every file in files { file.layout <= target }
}

// Whether the customer's `file` belongs at `path` in the target's layout.
pub spec fn is_kept_at(history: History, file: Located, target: Size, path: Text) -> Bool {
  require target < history.releases.size

  is_customers(history, file, target + 1) and place_of(history, file, target) == path
}

pub spec fn keeps(
  history: History,
  files: [Located],
  target: Size,
  tree: Map<Text, Content>,
) -> Bool {
  require target < history.releases.size

  every file in files {
    if is_customers(history, file, target + 1) {
      tree.get(place_of(history, file, target)) == file.content
    }
  }
}

pub spec fn is_taken(history: History, files: [Located], target: Size, path: Text) -> Bool {
  require target < history.releases.size

  any file in files { is_kept_at(history, file, target, path) }
}

// Whether `path` is beside a customer's file that's in a factory file's place, and is free.
pub spec fn is_copy_due(
  history: History,
  files: [Located],
  target: Size,
  folders: Set<Text>,
  path: Text,
) -> Bool {
  require target < history.releases.size

  history.releases[target].original_of(path) is some(original)
    and is_taken(history, files, target, original)
    and not is_taken(history, files, target, path)
    and not folders.has(path)
}

// What it means for `tree` to be `files` upgraded: it has the customer's files
// where the releases put them, the target's factory files at any paths that those leave free, the
// copies that are due, and nothing else.
pub spec fn is_upgrade(history: History, files: [Located], target: Size, tree: Upgraded) -> Bool {
  require target < history.releases.size

  release = history.releases[target]
  keeps(history, files, target, tree.files)
    and (every path, _ in release.factory { tree.files.has(path) })
    and (every path: Text {
      if is_copy_due(history, files, target, tree.folders, path) { tree.files.has(path) }
    })
    and every path, content in tree.files {
      is_taken(history, files, target, path)
        or (content is :hashed(digest)
          and release.default_at(path) == digest
          and (release.factory.has(path)
            or is_copy_due(history, files, target, tree.folders, path)))
    }
}

// Returns the customer's files, by their paths in the target's layout. Identical copies that belong
// at the same path become one, as when an installer stopped between copying and deleting.
fn kept_files(history: History, files: [Located], target: Size) -> Map<Text, Content> {
  require target < history.releases.size, files.all(file => file.layout <= target)
  claim if succeeds { keeps(history, files, target, result) }
  claim if succeeds {
    every path, _ in result { is_taken(history, files, target, path) }
  }

  claim if succeeds {
    every file in files {
      if is_protected(history, file) { is_customers(history, file, target + 1) }
    }
  }

  var kept = Map<Text, Content>(), origins = Map<Text, Text>(), conflicts = List<Conflict>()
  for done, file in files {
    invariant if conflicts.is_empty() { keeps(history, files[..done], target, kept) }

    invariant if conflicts.is_empty() {
      every each in files[..done] {
        if is_protected(history, each) { is_customers(history, each, target + 1) }
      }
    }

    match fate(history, file, target) {
      :kept(place) => if kept.get(place) is some(other) {
        if other != file.content {
          conflicts.push(:same_place(origins[place], file.path, place))
        }
      } else {
        kept[place] = file.content
        origins[place] = file.path
      }
      :factory => {}
      :exposed(release) => conflicts.push(:exposed(file.path, release))
    }
  }

  if not conflicts.is_empty() { fail Conflicts { all: conflicts } }
  kept
}

// Returns the release's factory files wherever the customer has none, and copies of the others
// wherever their names are free.
fn defaults_for(
  release: Release,
  kept: Map<Text, Content>,
  folders: Set<Text>,
) -> Map<Text, Digest> {
  claim every path, digest in result { release.default_at(path) == digest and not kept.has(path) }
  claim every path: Text {
    result.has(path)
      == (not kept.has(path) and match release.original_of(path) {
        some(original) => kept.has(original) and not folders.has(path)
        none => release.factory.has(path)
      })
  }

  var defaults = release.defaults()
  defaults.retain((path, _) => {
    if kept.has(path) { return false }
    original = release.original_of(path) else return true
    kept.has(original) and not folders.has(path)
  })

  defaults
}

// Returns every file and folder of the upgraded tree.
pub fn upgraded_tree(history: History, present: Present, target: Size) -> Upgraded {
  require target < history.releases.size, present.files.all(file => file.layout <= target)
  claim if succeeds { is_upgrade(history, present.files, target, result) }
  claim if succeeds {
    every file in present.files {
      if is_protected(history, file) { is_customers(history, file, target + 1) }
    }
  }

  claim if succeeds {
    every file in present.files {
      every folder: Text {
        if is_customers(history, file, target + 1)
            and lies_in(place_of(history, file, target), folder) {
          result.folders.has(folder)
        }
      }
    }
  }

  release = history.releases[target]
  var files = kept_files(history, present.files, target)
  places = files.keys() + release.factory.keys()
  folders = upgraded_folders(history, places, present.empty_folders, target)
  defaults = defaults_for(release, files, folders)
  spec kept = files
  for path, digest in defaults {
    invariant every each, content in files {
      kept.has(each) or (content is :hashed(added) and defaults.get(each) == added)
    }

    files[path] = :hashed(digest)
  }

  Upgraded { files, folders }
}
