// Moves a record's files from one side to the other. A customer's file is only ever renamed, and
// never over another. Each function here can be run again after a crash.
import io
import system
import ./access
import ./derived { Lookback, Merge }
import ./record { Item, Record, Side, make_slot_folders }
import ./release { Digest }
import ./survey
import ./tree
import ./undo { Forecast, Whereabouts }

// A file isn't what it was when the plan was made.
pub data Changed { path: Text }

// The twins of these spares are gone, or no longer have the same bytes.
pub data Unmergeable { merges: List<Merge> }

// A file that the record doesn't know is in a reused folder, and would be wrong on one side.
pub data Stray { path: Text }

// One side may have a link where the other has a folder. What's behind it isn't in the data folder.
fn look_up(folder: io.Folder, path: Str) -> io.Stat? {
  folder.stat(path) catch io.Error { reason: :link, .. } { none }
}

fn is_folder(folder: io.Folder, path: Str) -> Bool {
  look_up(folder, path)?.kind == system.FileKind.folder
}

fn has_file(folder: io.Folder, path: Str) -> Bool {
  look_up(folder, path) is some(found) and found.kind is not :folder
}

// Syncs the folders whose names change when files leave or reach `side`.
fn sync_names(folder: io.Folder, record: Record, side: Side) {
  places = record.changes.items.filter_map(item => item.on(side))
    + record.changes.folders_on(side).map(each => each.path)

  var touched = record.slot_folders() + [""]
  for path in tree.folders_holding(places) {
    if is_folder(folder, path) { touched.push(path) }
  }

  folder.sync_all(touched)
}

spec fn was_renamed(source: Text, destination: Text) -> Bool {
  any io.Folder.rename_new(_, from, to, _, _) returned _ { from == source and to == destination }
}

fn gather(folder: io.Folder, record: Record, side: Side) {
  // Only the items' files are moved, each to its own slot.
  claim before io.Folder.rename_new(_, from, to, _, _) {
    any index, item in record.changes.items { item.on(side) == from and record.slot(index) == to }
  }

  // None is left out, unless the record has it already, or it's gone by the time of a rollback.
  claim if succeeds {
    every index, item in record.changes.items {
      if item.on(side) is some(source) {
        was_renamed(source, record.slot(index))
          or (any io.Folder.exists(_, asked) returned found {
            found and asked == record.slot(index)
          })
          or (side is :after
            and any has_file(_, asked) returned found { not found and asked == source })
      }
    }
  }

  for index, item in record.changes.items {
    path = item.on(side) else continue
    if folder.exists(record.slot(index)) { continue }

    // A rollback goes on without a file that has been deleted since the upgrade, and leaves any
    // folder that has taken its place.
    if side is :after and not has_file(folder, path) { continue }
    folder.rename_new(path, record.slot(index), durable: false)
  }

  sync_names(folder, record, side)
}

// This comes after gathering, when the files are out of an editor's reach.
fn check_set_aside(folder: io.Folder, record: Record) {
  claim if succeeds {
    every index, item in record.changes.items {
      item.before is none
        or item.after is not none
        or any survey.digest_of(_, slot) returned digest {
          slot == record.slot(index) and item.digest == digest
        }
    }
  }

  for index, item in record.changes.items {
    Item { before: some(path), after: none, digest } = item else continue
    if survey.digest_of(folder, record.slot(index)) != digest { fail Changed { path } }
  }
}

fn has_bytes(folder: io.Folder, path: Str, digest: Digest) -> Bool {
  if look_up(folder, path)?.kind != system.FileKind.file { return false }
  (survey.digest_of(folder, path) == digest) catch io.Error { reason: :missing | :changed, .. } {
    false
  }
}

fn twin_path(folder: io.Folder, record: Record, merge: Merge) -> Text {
  slot = record.slot(merge.twin_item else return merge.place)
  if folder.exists(slot) { return slot }
  if may_have_placed_files(record) { merge.place } else { merge.twin }
}

// Reads each spare's twin, wherever it is now.
pub fn broken_merges(folder: io.Folder, record: Record, merges: [Merge]) -> List<Merge> {
  merges.filter(merge => not has_bytes(folder, twin_path(folder, record, merge), merge.digest))
}

fn check_merges(folder: io.Folder, record: Record, merges: [Merge]) {
  broken = broken_merges(folder, record, merges)
  if not broken.is_empty() { fail Unmergeable { merges: broken } }
}

// Puts back an installed file that was edited after the rollback's forecast, and fails.
fn check_withdrawn(folder: io.Folder, record: Record) {
  for index, item in record.changes.items {
    Item { before: none, after: some(path), digest } = item else continue
    slot = record.slot(index)
    if folder.exists(slot) and survey.digest_of(folder, slot) != digest {
      folder.rename_new(slot, path)
      fail Changed { path }
    }
  }
}

// This comes after gathering, when a reused folder should only have files that an earlier run
// placed.
fn check_for_strays(folder: io.Folder, record: Record, lookback: Lookback) {
  if not lookback.has_reused_folders() { return }
  var placed = Set<Text>()
  for index, item in record.changes.items {
    if item.after is some(path) and not folder.exists(record.slot(index)) { placed.add(path) }
  }

  for file in survey.list(folder, _ => false).files {
    if lookback.is_stray(file.path) and not placed.has(file.path) { fail Stray { path: file.path } }
  }
}

fn arrange_folders(folder: io.Folder, record: Record, from: Side, to: Side) {
  // New work may be carried into a folder that the upgrade made, such as retired/.
  holding = tree.folders_holding(record.changes.items.filter_map(item => item.on(to)))
  above_made = tree.folders_holding(record.changes.folders_on(to).map(each => each.path))
  for gone in reverse record.changes.folders_only_on(from) {
    if holding.has(gone) or above_made.has(gone) { continue }
    if is_folder(folder, gone) { _ = folder.remove_folder_if_empty(gone, durable: false) }
  }

  for made in record.changes.folders_on(to) {
    folder.make_folders(made.path, durable: false)
    access.give(folder, made.path, made.access)
  }

  // Someone may have removed a folder that both sides have, once it was empty.
  for path in holding {
    if not folder.exists(path) { folder.make_folders(path, durable: false) }
  }

  // A folder has to be on the disk before a file is moved into it.
  sync_names(folder, record, from)
  sync_names(folder, record, to)
}

fn place(folder: io.Folder, record: Record, side: Side) {
  claim before io.Folder.rename_new(_, from, to, _, _) {
    any index, item in record.changes.items { record.slot(index) == from and item.on(side) == to }
  }

  claim if succeeds {
    every index, item in record.changes.items {
      if item.on(side) is some(destination) {
        was_renamed(record.slot(index), destination)
          or any io.Folder.exists(_, asked) returned found {
            not found and asked == record.slot(index)
          }
      }
    }
  }

  for index, item in record.changes.items {
    path = item.on(side) else continue
    if not folder.exists(record.slot(index)) { continue }
    folder.rename_new(record.slot(index), path, durable: false)
  }

  sync_names(folder, record, side)
}

pub fn may_have_placed_files(record: Record) -> Bool {
  match record.stage {
    :placing | :done | :withdrawing => true
    :gathering | :restoring | :rolled_back => false
  }
}

fn is_second_name(folder: io.Folder, slot: Str, path: Str) -> Bool {
  held = folder.stat(slot) else return false
  look_up(folder, path) is some(outside) and held.is_same_file(outside)
}

// On a disk such as an NFS one, a rename that mustn't replace anything is a link and a removal, so
// a crash can leave a file under both names. This gives up the one in the record.
pub fn drop_second_names(folder: io.Folder, record: Record) {
  claim never uses files except [files.read, io.Folder.remove]
  claim before io.Folder.remove(_, name, _) { last is_second_name(slot: name) returned true }

  side: Side = if may_have_placed_files(record) { :after } else { :before }
  for index, item in record.changes.items {
    (slot, path) = (record.slot(index), item.on(side) else continue)
    if is_second_name(folder, slot, path) { folder.remove(slot) }
  }
}

// Takes an upgrade from whatever stage it has reached to its end.
pub fn finish_upgrade(
  folder: io.Folder,
  edit record: Record,
  lookback: Lookback,
  merges: [Merge],
  is_resumed: Bool,
) {
  // **An upgrade takes every file from the old side, and only then puts any on the new one.**
  claim before gather(_, _, side) { side is :before and not place called }
  claim before place(_, _, side) {
    side is :after and last Record.enter(stage: :placing) returned _
  }

  claim before Record.enter(was, _, stage) {
    match stage {
      :gathering => was.stage is :gathering
      :placing => was.stage is not :gathering or (gather returned _ and check_set_aside returned _)
      else => stage is :done and place returned _ and last check_merges returned _
    }
  }

  claim if succeeds { place returned _ and record.stage is :done }
  claim record.changes == old record.changes

  make_slot_folders(folder, record.path)
  if is_resumed { check_merges(folder, record, merges) }
  if record.stage is :gathering {
    record.enter(folder, :gathering)
    gather(folder, record, :before)
    check_set_aside(folder, record)
  }

  check_for_strays(folder, record, lookback)
  record.enter(folder, :placing)
  arrange_folders(folder, record, :before, :after)
  place(folder, record, :after)
  check_merges(folder, record, merges)
  record.enter(folder, :done)
}

// Says where each item is. A second name doesn't count, since a preview can't drop it first.
pub fn whereabouts_of(folder: io.Folder, record: Record) -> List<Whereabouts> {
  (side, outside): (Side, Whereabouts) = if may_have_placed_files(record) {
    (:after, :after)
  } else {
    (:before, :before)
  }

  var whereabouts = List<Whereabouts>()
  for index, item in record.changes.items {
    slot = record.slot(index)
    is_held = folder.exists(slot)
      and not (item.on(side) is some(path) and is_second_name(folder, slot, path))
    whereabouts.push(if is_held { :held } else { outside })
  }

  whereabouts
}

pub fn forecast_rollback(folder: io.Folder, record: Record, lookback: Lookback) -> Forecast {
  var installed = Set<Text>()
  for item in record.changes.items {
    if item is Item { before: none, after: some(path), .. } { installed.add(path) }
  }

  whereabouts = whereabouts_of(folder, record)
  found = survey.list(folder, path => installed.has(path))
  undo.forecast(record.changes, lookback, whereabouts, found, may_have_placed_files(record))
}

// Undoes an upgrade, whatever stage it or an earlier rollback has reached.
pub fn roll_back(folder: io.Folder, edit record: Record, lookback: Lookback) {
  // **A rollback does the same with the sides exchanged.**
  claim before gather(_, _, side) {
    side is :after and last Record.enter(stage: :withdrawing) returned _
  }

  claim before place(_, _, side) {
    side is :before and last Record.enter(stage: :restoring) returned _
  }

  claim before Record.enter(was, _, stage) {
    has_placed = was.stage is :placing | :done | :withdrawing
    match stage {
      :withdrawing => has_placed
      :restoring => not has_placed or (gather returned _ and check_withdrawn returned _)
      else => stage is :rolled_back and place returned _
    }
  }

  claim if succeeds { place returned _ and record.stage is :rolled_back }
  claim record.changes == old record.changes

  make_slot_folders(folder, record.path)
  if may_have_placed_files(record) {
    record.enter(folder, :withdrawing)
    gather(folder, record, :after)
    check_withdrawn(folder, record)
    check_for_strays(folder, record, lookback)
  }

  record.enter(folder, :restoring)
  arrange_folders(folder, record, :after, :before)
  place(folder, record, :before)
  record.enter(folder, :rolled_back)
}
