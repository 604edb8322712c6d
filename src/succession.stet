// Follows the folders through the releases on paper, so that each ends with the owner and
// permissions that a stop at every release would have given it. Only donors.stet uses this.
import ./folders { factory_folders }
import ./handover { Handovers }
import ./history { History }
import ./identify { Located, Present }
import ./layout { Layout }
import ./outcome { is_factory_file }
import ./paths
import ./sampling { sample }
import ./tree { folders_holding }

// Says which of the `existing` folders each of this layout's takes over from, whether or not any
// file goes there. Of several, the first that's listed decides.
fn handovers_in(layout: Layout, existing: [Text]) -> Handovers {
  vacated = existing.filter(folder => layout.route("{folder}/") != "{folder}/")
  var handovers = Handovers.of(existing, vacated)
  for change in layout.changes {
    for folder in existing {
      if not paths.is_at_or_inside(folder, change.source()) { continue }
      for place in layout.places_for(folder) { handovers.note_move("{folder}/", place) }
    }
  }

  handovers
}

// A file or an empty folder on its way, with the path that it has by now and the layout that it
// began in. A default or a release's own folder `is_dropped` at some point, and from then on is no
// reason for a folder to be there.
data Entry { located: Located, is_dropped: Bool = false }

// In a halfway tree, an entry may have begun in a later layout than this.
fn Entry.is_past(self, layout: Size) -> Bool { @located.layout > layout }

fn folders_of(entries: [Entry], counts: fn(Entry) -> Bool) -> Set<Text> {
  var places = List<Text>()
  for entry in entries {
    if counts(entry) { places.push(entry.located.path) }
  }

  folders_holding(places)
}

// Takes the entries from the layout `current` to the next one.
fn advance(edit entries: [Entry], history: History, current: Size) {
  own_folders = factory_folders(history.releases[current])
  for edit entry in entries {
    if entry.is_past(current) { continue }
    edit file = entry.located
    entry.is_dropped = entry.is_dropped
      or is_factory_file(history, current, file.path, file.content)
      or (file.path.strip_suffix("/") is some(folder) and own_folders.has(folder))
    file.path = history.releases[current + 1].layout.route(file.path)
  }
}

// Returns the donor of each folder of the upgraded tree, unless the sample leaves it out.
pub fn donors_in_turn(
  history: History,
  present: Present,
  existing: [Text],
  target: Size,
) -> Map<Text, Text> {
  var entries = sample(history, present, existing).map(located => Entry { located })
  var donors = Map.of(folders_of(entries, _ => true).keys(), folder => (folder, folder))
  for current in present.span.oldest..target {
    next = history.releases[current + 1]
    handovers = handovers_in(next.layout, donors.keys())
    with_files_to_move = folders_of(entries, entry => not entry.is_past(current))
    advance(edit entries, history, current)
    next_folders = folders_of(entries, entry => not entry.is_dropped).union(factory_folders(next))
    donors = Map.of(next_folders.keys(), folder => {
      predecessor = handovers.donor_above("{folder}/")

      // In a halfway tree, an installer may have done this release's work on a reused folder.
      has_taken_over = current < present.span.newest
        and donors.has(folder)
        and not with_files_to_move.has(predecessor)
      if has_taken_over { return (folder, donors[folder]) }
      (folder, if predecessor == "" { predecessor } else { donors[predecessor] })
    })
  }

  donors
}
