// What's worked out from a record on each run. None of this is saved or put into the record, so it
// holds for an older version's records too. A function that needs it takes it as an argument.
import io
import ./record { Item, Record }
import ./release { Digest }

// Two identical files, by their old paths. The spare is set aside, and its twin ends at `place`.
pub data Merge {
  spare: Text,
  twin: Text,
  place: Text,
  digest: Digest,
  twin_item: Size?,  // none if it doesn't move
}

// Returns the spare and its place, if this line of an older version's plan.txt is for a merge. The
// wording is what those versions wrote, so it has to stay as it is if preview.stet's changes.
fn merge_in_older_plan(line: Str) -> (Text, Text)? {
  (_, both) = (try line.strip_suffix(" (an identical copy goes there)")).cut_text(" merge    ")
  (spare, place) = (try both).cut_text(" -> ")
  (Text(spare), Text(try place))
}

// Returns where each spare belongs. An older version only listed that in the record's preview.
fn places_of_spares(folder: io.Folder, record: Record) -> Map<Text, Text> {
  if record.changes.merged is some(saved) { return saved }
  listed = record.saved_preview(folder) catch io.Error { reason: :missing, .. } { [] }
  Map.of_pairs(listed.filter_map(line => merge_in_older_plan(line)))
}

pub fn merges(folder: io.Folder, record: Record) -> List<Merge> {
  (merged, items) = (places_of_spares(folder, record), record.changes.items[..])
  places = Set.of(merged.values())
  var arriving = Map<Text, Size>(), found = List<Merge>()
  for index, item in items {
    if item.after is some(place) and places.has(place) { arriving[place] = index }
  }

  for item in items {
    Item { before: some(spare), digest: some(digest), .. } = item else continue
    place = merged.get(spare) else continue
    twin_item = arriving.get(place)
    twin = if twin_item is some(index) { items[index].before } else { none }
    found.push(Merge { spare, twin: twin else place, place, digest, twin_item })
  }

  found
}
