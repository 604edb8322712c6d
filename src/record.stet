// The rollback records. Each upgrade has a numbered folder in .relayout, with:
//
//     STAGE.json  what it moves. The name says how far it got, and a rename needs no free space.
//     plan.txt    its preview
//     carry.json  what a rollback with --carry moves as well, once one has begun
//     held/N      a file that's on its way, or that was set aside
//     new/N       a factory file that's waiting to be installed, or that a rollback took out again
//
// Nothing in a record is ever deleted. This module has only what's saved, and derived.stet has
// what's worked out from that.
import io
import json { Json }
import ./access { Access }
import ./layout { retired_folder }
import ./paths
import ./release { Digest, Release, records_folder }
import ./reuse { Reuse }

// An upgrade first gathers every file that moves into its record, and then places them all. Since
// no file is placed until all have left, names can be swapped or used again. And within a stage,
// whether a file has been dealt with shows in whether the record holds it.
// A rollback takes the same two steps in the other direction.
pub table Stage | is_undoing: Bool {
  gathering     | false
  placing       | false
  done          | false
  withdrawing   | true
  restoring     | true
  rolled_back   | true
}

// The tree before the upgrade, or the tree after it.
pub type Side = before | after

// A file that's installed has no `before`, and one that's set aside has no `after`. Both have a
// checksum, so that an edit since the plan was made can be noticed.
pub data Item { before: Text? = none, after: Text? = none, digest: Digest? = none }

pub data Folder { path: Text, access: Access }

// A default that's installed in place of an old one, with the access that it's meant to keep.
pub data Replacement { path: Text, access: Access }

// What a rollback needs in order to tell which files are new, and where they'd have been before.
pub data Origin {
  releases: List<Release>,  // up to the upgrade's own
  start: Size,              // where the plan began, which `Lookback.old_layout` may overrule
  kept: List<Text>,         // the files that didn't move, and with a slash the folders that stayed
} where start < releases.size

pub data Changes {
  release: Text,
  items: List<Item>,

  // The folders that only one side has, or whose owner and permissions may differ between them.
  // Each comes before those inside it.
  old_folders: List<Folder>,
  new_folders: List<Folder>,
  reuse: Reuse = Reuse {},  // what the plan found, which `Lookback` adds to
  replacements: List<Replacement> = [],

  // Older versions of the program didn't save these.
  origin: Origin? = none,
  merged: Map<Text, Text>? = none,  // where each file belongs that's set aside as another's copy
}

pub Changes is Json { is_saved = true }

pub data Carried { from: Text, to: Text }

// What a rollback with --carry adds to the upgrade's changes.
pub data Carry {
  files: List<Carried> = [],
  exempt: List<Text> = [],  // new files that may stay, even in a reused folder
  old_folders: List<Folder> = [],
  new_folders: List<Folder> = [],
}

pub Carry is Json {
  is_saved = true
  exempt as "settled"
}

// All that a record's files say. With a `carry`, the changes include its files and folders.
pub type Record {
  pub readonly path: Text,
  pub readonly stage: Stage,
  pub readonly changes: Changes,
  pub readonly carry: Carry? = none,
}

pub data Damaged { path: Text, problem: Text }

pub fn Item.on(self, side: Side) -> Text? {
  if side is :before { @before } else { @after }
}

pub fn Changes.folders_on(self, side: Side) -> [Folder] {
  if side is :before { @old_folders } else { @new_folders }
}

// Returns the folders that the other side doesn't have at all, in order.
pub fn Changes.folders_only_on(self, side: Side) -> List<Text> {
  others = @folders_on(if side is :before { :after } else { :before })
  shared_paths = Set.of(others.map(each => each.path))
  @folders_on(side).map(each => each.path).filter(path => not shared_paths.has(path))
}

// A carry is saved just before its rollback's first stage.
pub fn Record.is_undoing(self) -> Bool { @stage.is_undoing or @carry is not none }

// Returns the folder in which this record's rollback keeps the defaults that have been edited.
pub fn Record.retired_folder(self) -> Text { "{retired_folder}/rollback-{paths.file_name(@path)}" }

// Has the rollback treat the carried files as if the upgrade had moved them, along with any
// that it has taken on before. This isn't saved yet.
pub fn Record.take_on(edit self, take carry: Carry) {
  // **Each carried file becomes an item,** after those that there were.
  claim @changes.items.size == (old @changes).items.size + carry.files.size
  claim every index, file in carry.files {
    @changes.items[(old @changes).items.size + index] == Item { before: file.to, after: file.from }
  }

  // None of those changes, unless its file is among the carried ones.
  claim every index, item in (old @changes).items {
    @changes.items[index] == item or any file in carry.files { item.after == file.from }
  }

  // An edited default is no longer uninstalled. Its item is left empty, since slots go by index.
  carried = Set.of(carry.files.map(file => file.from))
  for edit item in @changes.items {
    if item.after is some(path) and carried.has(path) { item = Item {} }
  }

  @changes.items.append(carry.files.map(file => Item { before: file.to, after: file.from }))
  @changes.old_folders = (@changes.old_folders + carry.old_folders).sorted_by(each => each.path[..])
  @changes.new_folders = (@changes.new_folders + carry.new_folders).sorted_by(each => each.path[..])

  earlier = @carry else Carry {}
  @carry = Carry {
    files: earlier.files + carry.files,
    exempt: earlier.exempt + carry.exempt,
    old_folders: earlier.old_folders + carry.old_folders,
    new_folders: earlier.new_folders + carry.new_folders,
  }
}

pub fn Record.save_carry(self, folder: io.Folder) {
  if @carry is some(carry) {
    folder.save("{@path}/carry.json", json.pretty(json.encode(carry)))
  }
}

fn stage_file(record_path: Str, stage: Stage) -> Text { "{record_path}/{stage.name}.json" }

pub fn new_file_slot(record_path: Str, index: Int) -> Text { "{record_path}/new/{index}" }

// Returns where the record keeps the item with this index.
pub fn Record.slot(self, index: Size) -> Text {
  if @changes.items[index].before is none {
    new_file_slot(@path, index)
  } else {
    "{@path}/held/{index}"
  }
}

pub fn Record.slot_folders(self) -> List<Text> { ["{@path}/held", "{@path}/new"] }

// Returns the records' numbers, from the oldest to the newest.
fn numbers(folder: io.Folder) -> List<u32> {
  names = folder.list_names(records_folder) catch io.Error { reason: :missing, .. } { [] }
  names.filter_map(name => u32.of(try name.parse_digits(10))).sorted()
}

fn read_saved<T: Json + Owned>(folder: io.Folder, file: Str) -> T? {
  saved = folder.read(file) catch io.Error { reason: :missing, .. } { return none }
  json.decode_saved<T>(saved) catch e { fail Damaged { path: file, problem: "{e}" } }
}

// Returns none for the remains of an upgrade that stopped before it had changed anything.
fn load(folder: io.Folder, path: Str) -> Record? {
  for stage in Stage.all {
    changes = read_saved<Changes>(folder, stage_file(path, stage)) else continue
    var record = Record { path, stage, changes }
    if read_saved<Carry>(folder, "{path}/carry.json") is some(carry) { record.take_on(carry) }
    return record
  }

  held = folder.list_names("{path}/held") catch io.Error { reason: :missing, .. } { [] }
  if not held.is_empty() {
    fail Damaged { path, problem: "it holds files, but no list of them" }
  }

  none
}

// Returns the record of the latest upgrade that hasn't been rolled back.
pub fn latest(folder: io.Folder) -> Record? {
  for number in reverse numbers(folder) {
    record = load(folder, "{records_folder}/{number}") else continue
    if record.stage is not :rolled_back { return record }
  }

  none
}

// The part of `Changes` that a later upgrade needs. The rest can be very long.
data Heading is Json { release: Text }

// The latest upgrade before a record's own that hasn't been rolled back, and the release it
// reached.
pub type Earlier = no_upgrade | reached(Text) | damaged(Damaged)

// The earlier upgrade is done, or this one couldn't have begun.
pub fn Record.earlier(self, folder: io.Folder) -> Earlier {
  for number in reverse numbers(folder) {
    file = stage_file("{records_folder}/{number}", :done)
    if paths.is_inside(file, @path) or not folder.exists(file) { continue }
    saved = folder.read(file)
    heading = json.decode<Heading>(saved) catch e {
      return :damaged(Damaged { path: file, problem: "{e}" })
    }

    return :reached(heading.release)
  }

  :no_upgrade
}

// These are often empty, so a backup or a cleanup may have dropped them since an earlier run.
pub fn make_slot_folders(folder: io.Folder, record_path: Str) {
  folder.make_folders("{record_path}/new")

  // Files from private folders pass through here.
  folder.make_folders("{record_path}/held", mode: 0o700)
}

// Makes the folders of a new record, and returns its path. It counts for nothing until `commit`.
pub fn begin(folder: io.Folder) -> Text {
  path = "{records_folder}/{Int(numbers(folder).last() else 0) + 1}"
  make_slot_folders(folder, path)
  path
}

pub fn commit(folder: io.Folder, path: Str, take changes: Changes, preview: [Text]) -> Record {
  claim if succeeds { result.path == path and result.changes == changes }

  folder.save_new("{path}/plan.txt", preview.join("\n") + "\n")
  folder.sync_tree("{path}/new")
  folder.save_new(stage_file(path, :gathering), json.pretty(json.encode(changes)))
  Record { path, stage: :gathering, changes }
}

// Saves that the record is at `stage`, durably, even if a run that failed has already renamed it.
pub fn Record.enter(edit self, folder: io.Folder, stage: Stage) {
  if stage == @stage { return folder.sync(@path) }
  folder.rename(stage_file(@path, @stage), stage_file(@path, stage))
  @stage = stage
}

pub fn Record.saved_preview(self, folder: io.Folder) -> List<Text> {
  folder.read_text("{@path}/plan.txt").lines().map(line => Text(line))
}
