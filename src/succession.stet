// Follows the folders through the releases on paper, so that each ends with the owner and
// permissions that a stop at every release would have given it.
import glob
import ./folders { factory_folders }
import ./handover { Handovers }
import ./history { History }
import ./identify { Located, Present }
import ./layout { Layout, retired_folder }
import ./outcome { is_factory_file }
import ./paths
import ./tree { folders_holding }

// Says which of the `existing` folders each of this layout's takes over from, whether or not any
// file goes there. Of several, the first that's listed decides.
fn successors(layout: Layout, existing: [Text]) -> Handovers {
  vacated = existing.filter(folder => layout.route("{folder}/") != "{folder}/")
  var handovers = Handovers.of(existing, vacated)
  for change in layout.changes {
    for folder in existing {
      if not paths.is_at_or_inside(folder, change.source()) { continue }
      for place in layout.places_for(folder) { handovers.note_move("{folder}/", place) }
    }
  }

  handovers
}

// A file or an empty folder on its way. A default or a release's own folder `is_dropped` at some
// point, and from then on is no reason for a folder to be there.
data Entry { located: Located, is_dropped: Bool = false }

// Cuts a path at its first name that isn't among `names`, and returns what's before it and that
// name.
fn first_other_name(path: Str, names: Set<Text>) -> (Text, Text) {
  var before = ""
  for name in path.split('/') {
    if not names.has(name) { return (before, name) }
    before.add("{name}/")
  }

  (before, "")
}

// Leaves out all but a few of the measurements, since following them all would be slow. A file or
// folder whose name no release uses only ever moves whole, with those beside it that match the same
// patterns. So one can stand for those, unless it's a folder that may meet another of its name.
fn sample(history: History, present: Present, existing: [Text]) -> List<Entry> {
  var names = Set.of([Text(retired_folder)]), patterns = List<Text>()
  for release in history.releases {
    names.add(release.name())
    for folder in factory_folders(release) { names.add(paths.file_name(folder)) }
    for change in release.layout.changes {
      if change is :split(split) {
        for part in split.into { patterns.push_unique(part.names) }
      }
    }
  }

  var homes = Map<Text, Set<Text>>()
  for folder in existing {
    (home, name) = first_other_name(folder, names)
    homes.get_or_insert(name, Set()).add(home)
  }

  var entries = List<Entry>(), seen = Set<(Size, Text, List<Text>)>()
  empty = present.empty_folders.map(it => Located {
    path: it.path,
    content: :unread(0),
    layout: it.layout,
  })

  for group in [present.files[..], empty[..]] {
    for each in group {
      (home, name) = first_other_name(each.path, names)
      may_meet = homes.get(name) is some(found) and found.size > 1
      key = if may_meet { Text(each.path.cut_last('/').0) } else { home }
      matching = patterns.filter(pattern => glob.matches_wildcard(pattern, name))
      if each.content is :hashed(_) or name == "" or seen.add((each.layout, key, matching)) {
        entries.push(Entry { located: each })
      }
    }
  }

  entries
}

// Returns the donor of each folder of the upgraded tree. It may leave out
// a folder of the customer's that just moves whole.
pub fn donors_in_turn(
  history: History,
  present: Present,
  existing: [Text],
  target: Size,
) -> Map<Text, Text> {
  var entries = sample(history, present, existing)
  var donors = Map.of(folders_holding(entries.map(it => it.located.path)).keys(), it => (it, it))
  for previous in present.span.oldest..target {
    (own, next) = (factory_folders(history.releases[previous]), history.releases[previous + 1])
    var waiting = List<Text>(), lasting = List<Text>()
    for edit entry in entries {
      edit each = entry.located
      if each.layout <= previous {
        waiting.push(each.path)
        entry.is_dropped = entry.is_dropped
          or is_factory_file(history, previous, each.path, each.content)
          or (each.path.strip_suffix("/") is some(folder) and own.has(folder))
        each.path = next.layout.route(each.path)
      }

      if not entry.is_dropped { lasting.push(each.path) }
    }

    step = successors(next.layout, donors.keys())
    unmoved = folders_holding(waiting)
    donors = Map.of(folders_holding(lasting).union(factory_folders(next)).keys(), folder => {
      donor = step.donor_above("{folder}/")

      // In a halfway tree, a reused folder may already have taken over.
      is_done = previous < present.span.newest and donors.has(folder) and not unmoved.has(donor)
      (folder, if is_done { donors[folder] } else if donor == "" { donor } else { donors[donor] })
    })
  }

  donors
}
