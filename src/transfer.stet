// Moves a record's files from one side to the other. A customer's file is only ever renamed, and
// never over another. Each function here can be run again after a crash.
import io
import system
import ./access
import ./record { Item, Record, Side }
import ./survey
import ./tree
import ./undo { Forecast, Whereabouts }

// A file isn't what it was when the plan was made.
pub data Changed { path: Text }

// One side may have a link where the other has a folder. What's behind it isn't in the data folder.
fn look_up(folder: io.Folder, path: Str) -> io.Stat? {
  folder.stat(path) catch io.Error { reason: :link, .. } { none }
}

fn is_folder(folder: io.Folder, path: Str) -> Bool {
  look_up(folder, path)?.kind == system.FileKind.folder
}

fn has_file(folder: io.Folder, path: Str) -> Bool {
  look_up(folder, path) is some(found) and found.kind is not :folder
}

// Syncs the folders whose names change when files leave or reach `side`.
fn sync_names(folder: io.Folder, record: Record, side: Side) {
  places = record.changes.items.filter_map(item => item.on(side))
    + record.changes.folders_on(side).map(each => each.path)

  var touched = record.slot_folders() + [""]
  for path in tree.folders_holding(places) {
    if is_folder(folder, path) { touched.push(path) }
  }

  folder.sync_all(touched)
}

fn gather(folder: io.Folder, record: Record, side: Side) {
  for index, item in record.changes.items {
    path = item.on(side) else continue
    if folder.exists(record.slot(index)) { continue }

    // A rollback goes on without a file that has been deleted since the upgrade, and leaves any
    // folder that has taken its place.
    if side is :after and not has_file(folder, path) { continue }
    folder.rename_new(path, record.slot(index), durable: false)
  }

  sync_names(folder, record, side)
}

// This comes after gathering, when the files are out of an editor's reach.
fn check_set_aside(folder: io.Folder, record: Record) {
  for index, item in record.changes.items {
    Item { before: some(path), after: none, digest } = item else continue
    if survey.digest_of(folder, record.slot(index)) != digest { fail Changed { path } }
  }
}

// Puts back an installed file that was edited after the rollback's forecast, and fails.
fn check_withdrawn(folder: io.Folder, record: Record) {
  for index, item in record.changes.items {
    Item { before: none, after: some(path), digest } = item else continue
    slot = record.slot(index)
    if folder.exists(slot) and survey.digest_of(folder, slot) != digest {
      folder.rename_new(slot, path)
      fail Changed { path }
    }
  }
}

fn arrange_folders(folder: io.Folder, record: Record, from: Side, to: Side) {
  for gone in reverse record.changes.folders_on(from) {
    if is_folder(folder, gone.path) { _ = folder.remove_folder_if_empty(gone.path, durable: false) }
  }

  for made in record.changes.folders_on(to) {
    folder.make_folders(made.path, durable: false)
    access.give(folder, made.path, made.access)
  }

  // Someone may have removed a folder that both sides have, once it was empty.
  for path in tree.folders_holding(record.changes.items.filter_map(item => item.on(to))) {
    if not folder.exists(path) { folder.make_folders(path, durable: false) }
  }

  // A folder has to be on the disk before a file is moved into it.
  sync_names(folder, record, from)
  sync_names(folder, record, to)
}

fn place(folder: io.Folder, record: Record, side: Side) {
  for index, item in record.changes.items {
    path = item.on(side) else continue
    if not folder.exists(record.slot(index)) { continue }
    folder.rename_new(record.slot(index), path, durable: false)
  }

  sync_names(folder, record, side)
}

fn may_have_placed_files(record: Record) -> Bool {
  match record.stage {
    :placing | :done | :withdrawing => true
    :gathering | :restoring | :rolled_back => false
  }
}

fn is_second_name(folder: io.Folder, slot: Str, path: Str) -> Bool {
  held = folder.stat(slot) else return false
  look_up(folder, path) is some(outside) and held.is_same_file(outside)
}

// On a disk such as an NFS one, a rename that mustn't replace anything is a link and a removal, so
// a crash can leave a file under both names. This gives up the one in the record.
pub fn drop_second_names(folder: io.Folder, record: Record) {
  claim never uses files except [files.read, io.Folder.remove]
  claim before io.Folder.remove(_, name, _) { last is_second_name(slot: name) returned true }

  side: Side = if may_have_placed_files(record) { :after } else { :before }
  for index, item in record.changes.items {
    (slot, path) = (record.slot(index), item.on(side) else continue)
    if is_second_name(folder, slot, path) { folder.remove(slot) }
  }
}

// Takes an upgrade from whatever stage it has reached to its end.
pub fn finish_upgrade(folder: io.Folder, edit record: Record) {
  if record.stage is :gathering {
    record.enter(folder, :gathering)
    gather(folder, record, :before)
    check_set_aside(folder, record)
  }

  record.enter(folder, :placing)
  arrange_folders(folder, record, :before, :after)
  place(folder, record, :after)
  record.enter(folder, :done)
}

pub fn forecast_rollback(folder: io.Folder, record: Record) -> Forecast {
  var whereabouts = List<Whereabouts>(), installed = Set<Text>()
  for index, item in record.changes.items {
    if item is Item { before: none, after: some(path), .. } { installed.add(path) }
    whereabouts.push(
      if folder.exists(record.slot(index)) {
        :held
      } else if may_have_placed_files(record) {
        :after
      } else {
        :before
      }
    )
  }

  undo.forecast(record.changes, whereabouts, survey.list(folder, path => installed.has(path)))
}

// Undoes an upgrade, whatever stage it or an earlier rollback has reached.
pub fn roll_back(folder: io.Folder, edit record: Record) {
  if may_have_placed_files(record) {
    record.enter(folder, :withdrawing)
    gather(folder, record, :after)
    check_withdrawn(folder, record)
  }

  record.enter(folder, :restoring)
  arrange_folders(folder, record, :after, :before)
  place(folder, record, :before)
  record.enter(folder, :rolled_back)
}
