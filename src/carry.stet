// Works out what a rollback with --carry does with the work that's newer than the upgrade.
import ./paths
import ./record { Carried, Changes, Record }
import ./tree { Tree, folders_holding }
import ./undo { Whereabouts, Withdrawal, withdraw }
import ./way_back { WayBack }

// Something that a person has to sort out before new work can be carried.
pub type Conflict =
  | several_places(path: Text, places: List<Text>)
  | same_place(first: Text, second: Text, place: Text)
  | blocks_folder(file: Text, place: Text, other: Text)  // `other` needs a folder at `place`.

pub data Plan {
  files: List<Carried> = [],

  // New files that don't move, but have an old place, and so aren't strays.
  settled: List<Text> = [],
  conflicts: List<Conflict> = [],
}

// Returns what stands in the way of each of these ending where it should. A folder's paths end with
// a slash.
fn clashes(files: [Carried], folders: [Carried]) -> List<Conflict> {
  var first_at = Map<Text, Text>(), found = List<Conflict>()
  for file in files {
    if first_at.get(file.to) is some(first) {
      found.push(:same_place(first, file.from, file.to))
    } else {
      first_at[file.to] = file.from
    }
  }

  // A folder with files in it is named by those.
  filled = folders_holding(files.map(file => file.to))
  for each in files + folders.filter(folder => not filled.has(folder.to.trim_suffix("/"))) {
    for place in paths.folders_above(each.to) {
      if first_at.get(place) is some(file) { found.push(:blocks_folder(file, place, each.from)) }
    }
  }

  found
}

// Returns the record's files that go back to their old paths, by the names that a person can find.
fn returning_files(
  changes: Changes,
  whereabouts: [Whereabouts],
  returning: Set<Text>,
) -> List<Carried> {
  var files = List<Carried>()
  for index, item in changes.items {
    to = item.before else continue
    if not returning.has(to) { continue }
    from = if whereabouts[index] is :after { item.after } else { none }
    files.push(Carried { from: from else "the record's copy of {to}", to })
  }

  files
}

// Returns the folders that a rollback makes, or leaves even if they're empty.
fn lasting_folders(changes: Changes, tree: Tree) -> List<Carried> {
  leaving = Set.of(changes.folders_only_on(:after))
  var folders = folders_holding(changes.items.filter_map(item => item.before))
  folders.extend(changes.old_folders.map(folder => folder.path))
  folders.extend(tree.folders.filter(path => not leaving.has(path)))
  folders.map(path => Carried { from: "{path}/", to: "{path}/" })
}

// `kept` has the paths that the upgrade left alone.
pub fn plan(
  way: WayBack,
  kept: [Text],
  upgrade: Record,
  whereabouts: [Whereabouts],
  tree: Tree,
) -> Plan {
  require whereabouts.size == upgrade.changes.items.size

  changes = upgrade.changes
  withdrawal = withdraw(changes.items, whereabouts, tree.by_path())
  returning = Set.of(withdrawal.returning)
  upgraded = Set.of(kept + changes.items.filter_map(item => item.after))
  var made = Plan {}, others = returning_files(changes, whereabouts, returning)
  for path in withdrawal.edited {
    made.files.push(Carried { from: path, to: "{upgrade.retired_folder()}/{path}" })
  }

  for file in tree.files {
    path = file.path
    if not withdrawal.staying.has(path) { continue }
    places = if upgraded.has(path) { List<Text>() } else { way.old_places(path, file.content) }
    match places {
      [] => others.push(Carried { from: path, to: path })
      [place] if place != path => made.files.push(Carried { from: path, to: place })
      [_] => {
        made.settled.push(path)
        others.push(Carried { from: path, to: path })
      }
      else => {
        made.settled.push(path)
        made.conflicts.push(:several_places(path, places))
      }
    }
  }

  made.conflicts.append(clashes(made.files + others, lasting_folders(changes, tree)))
  made
}
