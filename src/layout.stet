// One release's folders, and how the files of the release before it get there.
import glob
import json { Json }
import ./paths { lies_in, name_in }

// Retired folders are kept below this one, which no release may change.
pub const retired_folder = "retired"

// What a folder holds. Files in a protected folder are never taken for factory files.
pub table Kind | is_protected: Bool {
  calibration  | true
  measurements | true
  methods      | false
  other        | false
}

pub type Change = move(Move) | split(Split) | retire(Retire)
pub Change is Json { tag = :member("change") }

pub data Move { folder: Text, to: Text }
pub data Retire { folder: Text }

// Each file or subfolder that's directly in `folder` goes to the first part that matches its name.
// A subfolder stays together, since one measurement is often several files.
pub data Split { folder: Text, into: List<Part> }
pub data Part { names: Text, to: Text }

pub data Layout is Json {
  release: Text,
  follows: Text? = none,
  folders: Map<Text, Kind>,
  changes: List<Change> = [],
}

pub fn Change.source(self) -> Str {
  match self {
    :move(move) => move.folder
    :split(split) => split.folder
    :retire(retire) => retire.folder
  }
}

// Returns the folders of the new layout that this change fills.
pub fn Change.destinations(self) -> List<Text> {
  match self {
    :move(move) => [move.to]
    :split(split) => split.into.map(part => part.to)
    :retire(_) => []
  }
}

// Whether `path` is in a subfolder of the source that this change fills.
spec fn Change.has_placed(self, path: [u8]) -> Bool {
  match self {
    :move(move) => lies_in(move.to, move.folder) and lies_in(path, move.to)
    :split(split) => any part in split.into {
      lies_in(part.to, split.folder) and lies_in(path, part.to)
    }
    :retire(_) => false
  }
}

// README.md's table of changes: where this one sends `path`, if it applies to it.
pub spec fn Change.sends(self, path: [u8], release: [u8]) -> [u8]? {
  folder = match self {
    :move(move) => move.folder
    :split(split) => split.folder
    :retire(retire) => retire.folder
  }

  if not lies_in(path, folder) { return none }
  if @has_placed(path) { return path }
  rest = path[folder.size + 1..]
  match self {
    :move(move) => move.to.bytes + "/" + rest
    :split(split) => {
      part = try split.into.first_where(part => glob.matches_wildcard(part.names, rest.cut('/').0))
      part.to.bytes + "/" + rest
    }
    :retire(_) => "retired/".bytes + release + "/" + path
  }
}

// Returns where this change puts the file at `path`, or none if it doesn't apply to it.
fn Change.route(self, path: Str, release: Str) -> Text? {
  claim result == @sends(path, release)
  claim if result is some(to) { name_in(to) == name_in(path) }

  rest = try paths.below(path, @source())

  // A folder can be moved or split into its own subfolders. What's already there stays, so that a
  // change that was left half done can be made again.
  if @destinations().any(to => paths.is_inside(to, @source()) and paths.is_inside(path, to)) {
    return path
  }

  match self {
    :move(move) => "{move.to}/{rest}"
    :split(split) => {
      (name, _) = rest.cut('/')
      part = try split.into.first_where(part => glob.matches_wildcard(part.names, name))
      "{part.to}/{rest}"
    }
    :retire(_) => "{retired_folder}/{release}/{path}"
  }
}

// Returns where a file that's at `path` in the previous layout belongs in this one. The first
// change that applies to it decides, so two folders can swap names.
pub fn Layout.route(self, path: Str) -> Text {
  // **Where a file goes:** where the first change that applies sends it, or else nowhere.
  claim match @changes.first_where(change => change.sends(path, @release) is not none) {
    some(first) => first.sends(path, @release) == result.bytes
    none => result == path
  }

  // **No file is renamed.** The survey relies on this to know which files could be factory ones.
  claim name_in(result) == name_in(path)

  for change in @changes {
    if change.route(path, @release) is some(to) { return to }
  }

  path
}

// Returns each folder that gets some of what's directly in `folder`, with a slash at its end.
pub fn Layout.places_for(self, folder: Str) -> Set<Text> {
  var places = Set.of([@route("{folder}/")])
  for change in @changes {
    if change.source() == folder { places.extend(change.destinations().map(to => "{to}/")) }
  }

  places
}

// Whether one of the changes applies to the folder at `path`, or to one inside it.
pub fn Layout.changes_folder(self, path: Str) -> Bool {
  @changes.any(change => paths.is_at_or_inside(change.source(), path))
}

// Whether `folder` is the innermost declared folder that `path` is in.
pub spec fn Layout.is_home(self, folder: Text, path: [u8]) -> Bool {
  @folders.has(folder) and lies_in(path, folder) and every other, _ in @folders {
    if lies_in(path, other) { other.size <= folder.size }
  }
}

pub fn Layout.home_of(self, path: Str) -> Text? {
  claim if result is some(folder) {
    @is_home(folder, path)
  } else {
    every folder, _ in @folders { not lies_in(path, folder) }
  }

  paths.folders_above(path).first_where(folder => @folders.has(folder))
}

pub fn Layout.kind_at(self, path: Str) -> Kind {
  claim every folder, kind in @folders {
    if @is_home(folder, path) { result == kind }
  }

  claim result is :other
    or any folder, kind in @folders { @is_home(folder, path) and result == kind }

  if @home_of(path) is some(folder) { @folders[folder] } else { :other }
}

pub fn Layout.protects(self, path: Str) -> Bool {
  // **What's protected:** all that's retired, or at home in a calibration or measurement folder.
  claim result
    == (lies_in(path, "retired") or any folder, kind in @folders {
      kind is :calibration | :measurements and @is_home(folder, path)
    })

  paths.is_inside(path, retired_folder) or @kind_at(path).is_protected
}
