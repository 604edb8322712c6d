// What's worked out from a record on each run. None of this is saved or put into the record, so it
// holds for an older version's records too. A function that needs it takes it as an argument.
import io
import ./record { Changes, Earlier, Item, Origin, Record }
import ./release { Digest }
import ./reuse { Reuse }

// What earlier upgrades and releases mean for this one, since one rollback can follow another.
pub type Lookback {
  pub readonly earlier: Earlier,

  // The record's reused folders, and those that have the name of an earlier release's.
  reuse: Reuse,
}

// `exempt` are the files that a saved carry lets stay in a reused folder.
pub fn Lookback.of(changes: Changes, take earlier: Earlier, exempt: [Text]) -> Lookback {
  var lookback = Lookback { earlier, reuse: changes.reuse }
  lookback.exempt(exempt)
  origin = changes.origin else return lookback
  made = changes.folders_only_on(:after)

  // The two differ if another installer has been at work between the upgrades.
  for layout in Set.of([lookback.layout_reached(origin), lookback.old_layout(origin)]) {
    lookback.reuse.add(reuse.namesakes(origin.releases, layout, made), origin.kept)
  }

  lookback
}

pub fn look_back(folder: io.Folder, record: Record) -> Lookback {
  Lookback.of(record.changes, record.earlier(folder), record.carry?.exempt else [])
}

// Returns the layout that the earlier upgrade reached, or else where this one began.
fn Lookback.layout_reached(self, origin: Origin) -> Size {
  :reached(name) = @earlier else return origin.start
  origin.releases.find_where(release => release.name() == name) else origin.start
}

// Returns the layout that new work is carried to. That's no further back than the upgrade before
// reached, even if a late file made this one begin earlier.
pub fn Lookback.old_layout(self, origin: Origin) -> Size {
  max(origin.start, @layout_reached(origin))
}

pub fn Lookback.has_reused_folders(self) -> Bool { not @reuse.is_empty() }

// Whether a new file at `path` would be in the wrong folder on one side of the upgrade.
pub fn Lookback.is_stray(self, path: Str) -> Bool { @reuse.covers(path) }

pub fn Lookback.exempt(edit self, files: [Text]) { @reuse.exempt(files) }

// Two identical files, by their old paths. The spare is set aside, and its twin ends at `place`.
pub data Merge {
  spare: Text,
  twin: Text,
  place: Text,
  digest: Digest,
  twin_item: Size?,  // none if it doesn't move
}

// Returns the spare and its place, if this line of an older version's plan.txt is for a merge. The
// wording is what those versions wrote, so it has to stay as it is if preview.stet's changes.
fn merge_in_older_plan(line: Str) -> (Text, Text)? {
  (_, both) = (try line.strip_suffix(" (an identical copy goes there)")).cut_text(" merge    ")
  (spare, place) = (try both).cut_text(" -> ")
  (Text(spare), Text(try place))
}

// Returns where each spare belongs. An older version only listed that in the record's preview.
fn places_of_spares(folder: io.Folder, record: Record) -> Map<Text, Text> {
  if record.changes.merged is some(saved) { return saved }
  listed = record.saved_preview(folder) catch io.Error { reason: :missing, .. } { [] }
  Map.of_pairs(listed.filter_map(line => merge_in_older_plan(line)))
}

pub fn merges(folder: io.Folder, record: Record) -> List<Merge> {
  (merged, items) = (places_of_spares(folder, record), record.changes.items[..])
  places = Set.of(merged.values())
  var arriving = Map<Text, Size>(), found = List<Merge>()
  for index, item in items {
    if item.after is some(place) and places.has(place) { arriving[place] = index }
  }

  for item in items {
    Item { before: some(spare), digest: some(digest), .. } = item else continue
    place = merged.get(spare) else continue
    twin_item = arriving.get(place)
    twin = if twin_item is some(index) { items[index].before } else { none }
    found.push(Merge { spare, twin: twin else place, place, digest, twin_item })
  }

  found
}
