// Works out what a rollback with --carry does with the work that's newer than the upgrade.
import ./derived { Lookback }
import ./handover { Handovers }
import ./paths { lies_in }
import ./plan { NewFolder }
import ./record { Carried, Changes, Record }
import ./tree { File, Tree, folders_holding }
import ./undo { Whereabouts, hiding_links, withdraw }
import ./way_back { WayBack }

// Something that a person has to sort out before new work can be carried.
pub type Conflict =
  | several_places(path: Text, places: List<Text>)
  | same_place(first: Text, second: Text, place: Text)
  | blocks_folder(file: Text, place: Text, other: Text)  // `other` needs a folder at `place`.

pub data Plan {
  files: List<Carried> = [],

  // New files in a reused folder that don't move, but have an old place, and so aren't strays.
  exempt: List<Text> = [],

  // A folder that's in both only has its owner and permissions changed.
  to_make: List<NewFolder> = [],
  to_remove: List<Text> = [],
  conflicts: List<Conflict> = [],
}

// Whether no two end at one path, and none where another needs a folder.
spec fn fit_together(files: [Carried]) -> Bool {
  every i in 0..files.size {
    every j in 0..files.size {
      (i == j or files[i].to != files[j].to) and not lies_in(files[i].to, files[j].to)
    }
  }
}

// Returns a conflict for each of the `files`, by where they end, that `entry` would be inside.
fn blockers(entry: Carried, files: Map<Text, Text>) -> List<Conflict> {
  claim result.is_empty() == every place, _ in files { not lies_in(entry.to, place) }

  above = paths.folders_above(entry.to)
  taken = above.filter(place => files.has(place))
  taken.map(place => Conflict.blocks_folder(files[place], place, entry.from))
}

// Returns what stands in the way of each of these ending where it should. A folder's paths end with
// a slash.
fn clashes(files: [Carried], folders: [Carried]) -> List<Conflict> {
  claim if result.is_empty() { fit_together(files) }

  var first_at = Map<Text, Text>(), found = List<Conflict>()
  for done, file in files {
    invariant every j in 0..done {
      first_at.has(files[j].to)
        and every i in 0..j { files[i].to != files[j].to or not found.is_empty() }
    }

    if first_at.get(file.to) is some(first) {
      found.push(:same_place(first, file.from, file.to))
    } else {
      first_at[file.to] = file.from
    }
  }

  // A folder with files in it is named by those.
  filled = folders_holding(files.map(file => file.to))
  unfilled = folders.filter(folder => not filled.has(folder.to.trim_suffix("/")))
  found
    + files.flat_map(file => blockers(file, first_at))
    + unfilled.flat_map(folder => blockers(folder, first_at))
}

// Returns the record's files that go back to their old paths, by the names that a person can find.
fn returning_files(
  changes: Changes,
  whereabouts: [Whereabouts],
  returning: Set<Text>,
) -> List<Carried> {
  var files = List<Carried>()
  for index, item in changes.items {
    to = item.before else continue
    if not returning.has(to) { continue }
    from = if whereabouts[index] is :after { item.after } else { none }
    files.push(Carried { from: from else "the record's copy of {to}", to })
  }

  files
}

// A new copy of a default that the upgrade took away has no old place, since the upgrade would take
// it away too. It still clashes with that default, if that returns. This gives the path of both.
fn returning_twin(way: WayBack, file: File, returning: Set<Text>) -> Text? {
  if file.content is not :hashed(_) { return none }
  way.old_places(file.path, :no_default).first_where(place => returning.has(place))
}

// Returns the folders that a rollback makes, or leaves even if they're empty.
fn lasting_folders(changes: Changes, tree: Tree, removed: [Text]) -> List<Carried> {
  leaving = Set.of(changes.folders_only_on(:after) + removed)
  var folders = folders_holding(changes.items.filter_map(item => item.before))
  folders.extend(changes.old_folders.map(folder => folder.path))
  folders.extend(tree.folders.filter(path => not leaving.has(path)))
  folders.map(path => Carried { from: "{path}/", to: "{path}/" })
}

// Returns the new folders that go to an old place, and notes those that aren't to be left behind.
fn Plan.move_folders(edit self, way: WayBack, upgraded: Set<Text>, tree: Tree) -> List<Carried> {
  empty = Set.of(tree.empty_folders())
  var moved = List<Carried>(), may_leave = List<Text>()
  for folder in tree.folders {
    path = "{folder}/"
    if upgraded.has(path) { continue }
    places = way.old_places(path, :no_default)
    if places is [place] {
      if place == path { continue }
      moved.push(Carried { from: path, to: place })
    }

    // Any other folder goes by what's in it.
    if places.size > 1 and empty.has(path) { @conflicts.push(:several_places(path, places)) }
    may_leave.push(folder)
  }

  emptied = folders_holding((moved + @files).map(each => each.from))
  @to_remove = may_leave.filter(folder => emptied.has(folder))
  moved
}

// Returns the folders that the carried files and folders need, and the old side wouldn't have.
fn folders_for(moves: [Carried], changes: Changes, tree: Tree, removed: [Text]) -> List<NewFolder> {
  var handovers = Handovers.of(tree.folders, changes.folders_only_on(:after) + removed)
  for each in moves { handovers.note_move(each.from, each.to) }

  returning = Set.of(changes.old_folders.map(folder => folder.path))
  folders_holding(moves.map(each => each.to))
    .difference(returning)
    .map(path => NewFolder { path, donor: handovers.donor_above("{path}/") })
    .filter(folder => folder.donor != folder.path)
}

spec fn is_retired_default(file: Carried, upgrade: Record) -> Bool {
  lies_in(file.to, "retired")
    and any item in upgrade.changes.items { item.after == file.from and item.digest is not none }
}

// `kept` has the paths that the upgrade left alone.
pub fn make(
  way: WayBack,
  kept: [Text],
  upgrade: Record,
  lookback: Lookback,
  whereabouts: [Whereabouts],
  tree: Tree,
) -> Plan {
  require whereabouts.size == upgrade.changes.items.size

  // **The same upgrade would put each carried file back.** The only others are edited defaults.
  claim every carried in result.files {
    is_retired_default(carried, upgrade) or any file in tree.files {
      file.path == carried.from and way.puts_back(carried.to, file.content, carried.from)
    }
  }

  // **No carried file meets another.**
  claim if result.conflicts.is_empty() { fit_together(result.files) }

  changes = upgrade.changes
  withdrawal = withdraw(changes.items, whereabouts, tree.by_path())
  returning = Set.of(withdrawal.returning)
  var upgraded = Set.of(kept + changes.items.filter_map(item => item.after))
  upgraded.extend(changes.new_folders.map(folder => "{folder.path}/"))

  // Such a link stands for one of the upgrade's folders. It stays, and the forecast refuses it.
  upgraded.extend(hiding_links(changes.items, whereabouts, withdrawal.staying))
  var made = Plan {}, others = returning_files(changes, whereabouts, returning)
  for path in withdrawal.edited {
    made.files.push(Carried { from: path, to: "{upgrade.retired_folder()}/{path}" })
  }

  for file in tree.files {
    path = file.path
    if not withdrawal.staying.has(path) { continue }
    places = if upgraded.has(path) { List<Text>() } else { way.old_places(path, file.content) }
    may_belong_here = places.size > 1 or places.has(path)
    if may_belong_here and lookback.is_stray(path) { made.exempt.push(path) }
    match places {
      [] => {
        twin = if upgraded.has(path) { none } else { returning_twin(way, file, returning) }
        others.push(Carried { from: path, to: twin else path })
      }
      [place] if place != path => made.files.push(Carried { from: path, to: place })
      [_] => others.push(Carried { from: path, to: path })
      else => made.conflicts.push(:several_places(path, places))
    }
  }

  moved = made.move_folders(way, upgraded, tree)
  made.to_make = folders_for(moved + made.files, changes, tree, made.to_remove)
  lasting = moved + lasting_folders(changes, tree, made.to_remove)
  made.conflicts.append(clashes(made.files + others, lasting))
  made
}
