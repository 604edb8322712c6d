// Picks the few files and empty folders that have to be followed through the releases to find each
// folder's donor. Following every measurement would be slow.
//
// A file or folder whose name no release uses only ever moves whole, with those beside it that
// match the same patterns. So one can stand for those, unless it's a folder that may meet another
// of its name.
import glob
import ./folders { factory_folders }
import ./history { History }
import ./identify { Located, Present }
import ./layout { retired_folder }
import ./paths

// All that the releases tell paths apart by: their folders' names, and their splits' patterns.
data Vocabulary { names: Set<Text>, patterns: List<Text> }

fn Vocabulary.of(history: History) -> Vocabulary {
  var names = Set.of([Text(retired_folder)]), patterns = List<Text>()
  for release in history.releases {
    names.add(release.name())
    for folder in factory_folders(release) { names.add(paths.file_name(folder)) }
    for change in release.layout.changes {
      :split(split) = change else continue
      for part in split.into { patterns.push_unique(part.names) }
    }
  }

  Vocabulary { names, patterns }
}

// A path's first name that no release uses, such as a run's, and the folder that it's in. The name
// is empty if there's none.
data OwnName { parent: Text, name: Text }

fn Vocabulary.own_name_in(self, path: Str) -> OwnName {
  var parent = ""
  for name in path.split('/') {
    if not @names.has(name) { return OwnName { parent, name } }
    parent.add("{name}/")
  }

  OwnName { parent, name: "" }
}

// Returns the customer's folder names that occur under several parents, and so may meet.
fn Vocabulary.repeated_names(self, folders: [Text]) -> Set<Text> {
  var first_parents = Map<Text, Text>(), repeated = Set<Text>()
  for folder in folders {
    own = @own_name_in(folder)
    if first_parents.get_or_insert(own.name, own.parent) != own.parent { repeated.add(own.name) }
  }

  repeated
}

// Every release treats the members of a group alike.
data Group { layout: Size, folder: Text, matching_patterns: List<Text> }

// Returns none for a file that stands only for itself, since it may be a default, or a release uses
// all the names in its path.
fn Vocabulary.group_of(self, file: Located, repeated_names: Set<Text>) -> Group? {
  if file.content is :hashed(_) { return none }
  own = @own_name_in(file.path)
  if own.name == "" { return none }
  Group {
    layout: file.layout,
    folder: if repeated_names.has(own.name) { Text(file.path.cut_last('/').0) } else { own.parent },
    matching_patterns: @patterns.filter(pattern => glob.matches_wildcard(pattern, own.name)),
  }
}

// Returns the first of each group, and all that are in none. A folder's path ends with a slash.
pub fn sample(history: History, present: Present, existing: [Text]) -> List<Located> {
  vocabulary = Vocabulary.of(history)
  repeated_names = vocabulary.repeated_names(existing)
  empty_folders = present.empty_folders.map(folder => {
    Located { path: folder.path, content: :no_default, layout: folder.layout }
  })

  var picked = List<Located>(), seen = Set<Group>()
  for candidates in [present.files[..], empty_folders[..]] {
    for each in candidates {
      group = vocabulary.group_of(each, repeated_names)
      if group is some(found) and not seen.add(found) { continue }
      picked.push(each)
    }
  }

  picked
}
