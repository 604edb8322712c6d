// Works out which layout a data folder is in, from the files themselves.
//
// Each file fits some of the layouts. The folder is in a layout that they all fit, or else an
// upgrade stopped halfway, and it's in the shortest span of layouts that has one for each file.
import ./history { History, Version }
import ./layout { Layout }
import ./paths
import ./tree { Content, Tree }

pub data Span { oldest: Size, newest: Size } where oldest <= newest

// A file, or an empty folder's path, with the layout that the path belongs to.
pub data Located { path: Text, content: Content, layout: Size }
pub data EmptyFolder { path: Text, layout: Size }

pub data Present {
  span: Span,

  // Later spans that fit equally well, and would give each file the same place.
  alternatives: List<Span> = [],
  files: List<Located>,
  empty_folders: List<EmptyFolder>,
}

pub type Unclear = not_a_data_folder | ambiguous(List<Ambiguity>)

// The path fits both layouts, and where the file belongs depends on which it's from.
pub data Ambiguity { path: Text, older: Size, newer: Size }

// Returns the folders in which `next` makes room for something other than what they held before.
fn refilled_folders(previous: Layout, next: Layout) -> List<Text> {
  fresh = next.folders.keys().filter(folder => {
    not previous.folders.has(folder) or not paths.is_inside(next.route("{folder}/"), folder)
  })

  fresh + next.changes.flat_map(change => change.destinations())
}

type Layouts { history: read History, refilled: List<List<Text>> }

fn Layouts.of(history: History) -> Layouts {
  var refilled: List<List<Text>> = [[]]
  for index in 1..history.releases.size {
    (previous, next) = (history.releases[index - 1].layout, history.releases[index].layout)
    refilled.push(refilled_folders(previous, next))
  }

  Layouts { history, refilled }
}

// Returns the layouts that have a folder for a file at `path`, in order.
fn Layouts.with_room_for(self, path: Str) -> List<Size> {
  var found = List<Size>(), is_vacated = false
  for index, release in @history.releases {
    if release.factory.has(path) or @refilled[index].any(folder => paths.is_inside(path, folder)) {
      is_vacated = false
    } else if release.layout.route(path) != path {
      is_vacated = true
    }

    is_declared = release.layout.folders.any((folder, _) => paths.is_inside(path, folder))
    if is_declared and not is_vacated { found.push(index) }
  }

  found
}

// `sign` has the layouts that a file points to, if any, and `possible` all that it could be from.
// Both are in order.
data Fit { sign: List<Size>, possible: List<Size> }

fn Layouts.fit(self, path: Str, content: Content?) -> Fit {
  by_place = @with_room_for(path)
  some(:hashed(digest)) = content else return Fit { sign: by_place, possible: by_place }

  var shipping = List<Size>()
  for index, release in @history.releases {
    if release.factory.get(path) == digest { shipping.push(index) }
  }

  first_shipping = shipping.first() else return Fit { sign: by_place, possible: by_place }

  // A calibration or a measurement can have any contents, and may well equal an earlier release's
  // factory file. And an installer may have moved a factory file here, and not yet replaced it.
  protecting = by_place.filter(layout => @history.releases[layout].layout.protects(path))
  knowing = by_place.filter(layout => @history.versions[layout].has(Version { path, digest }))
  Fit {
    sign: (shipping + protecting.filter(layout => layout > first_shipping)).sorted(),
    possible: (shipping + protecting + knowing).sorted(),
  }
}

fn Span.has(self, layout: Size) -> Bool { @oldest <= layout <= @newest }

// Returns the shortest spans that have a layout from each of `signs`, with the oldest first.
fn shortest_spans(signs: Set<List<Size>>, layout_count: Size) -> List<Span> {
  for length in 0..layout_count {
    var spans = List<Span>()
    for oldest in 0..layout_count - length {
      span = Span { oldest, newest: oldest + length }
      if signs.all(sign => sign.any(layout => span.has(layout))) { spans.push(span) }
    }

    if not spans.is_empty() { return spans }
  }

  panic("no sign is empty, so the span of all the layouts fits")
}

// Chooses the layout that `path` is carried on from, and notes it if the choice matters.
fn choose_layout(
  history: History,
  spans: [Span],
  path: Str,
  fit: Fit,
  edit ambiguities: List<Ambiguity>,
) -> Size {
  possible = fit.possible.filter(layout => spans.any(span => span.has(layout)))
  for index in 1..possible.size {
    (older, newer) = (possible[index - 1], possible[index])
    if history.carry(path, older, newer) != path {
      ambiguities.push(Ambiguity { path, older, newer })
      break
    }
  }

  possible.last_where(layout => spans[0].has(layout)) else spans[0].oldest
}

// `recorded` is the release that this program last brought the folder to. It's one more sign, and
// doesn't overrule the files, since a backup may have been restored, or another installer may have
// gone further.
pub fn identify(history: History, tree: Tree, recorded: Size? = none) -> Present {
  layouts = Layouts.of(history)
  empty_paths = tree.empty_folders()
  file_fits = tree.files.map(file => layouts.fit(file.path, file.content))
  folder_fits = empty_paths.map(path => layouts.fit(path, none))

  var signs = Set<List<Size>>()
  for fit in file_fits + folder_fits {
    if not fit.sign.is_empty() { signs.add(fit.sign) }
  }

  if recorded is some(layout) and shortest_spans(signs, history.releases.size)[0].oldest <= layout {
    signs.add([layout])
  }

  if signs.is_empty() { fail Unclear.not_a_data_folder }
  spans = shortest_spans(signs, history.releases.size)

  var files = List<Located>(), empty_folders = List<EmptyFolder>(), ambiguities = List<Ambiguity>()
  for index, file in tree.files {
    layout = choose_layout(history, spans, file.path, file_fits[index], edit ambiguities)
    files.push(Located { path: file.path, content: file.content, layout })
  }

  for index, path in empty_paths {
    layout = choose_layout(history, spans, path, folder_fits[index], edit ambiguities)
    empty_folders.push(EmptyFolder { path, layout })
  }

  if not ambiguities.is_empty() { fail Unclear.ambiguous(ambiguities) }
  Present { span: spans[0], alternatives: copy spans[1..], files, empty_folders }
}

// Takes the technician's word that the whole folder is in one layout.
pub fn assume(tree: Tree, layout: Size) -> Present {
  Present {
    span: Span { oldest: layout, newest: layout },
    files: tree.files.map(file => Located { path: file.path, content: file.content, layout }),
    empty_folders: tree.empty_folders().map(path => EmptyFolder { path, layout }),
  }
}
