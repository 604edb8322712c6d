// Works out which layout a data folder is in, from the files themselves.
//
// Each file fits some of the layouts. The folder is in a layout that they all fit, or else an
// upgrade stopped halfway, and it's in the shortest span of layouts that has one for each file.
// Where a folder's name is used twice, a halfway folder's files can all fit one layout. Then what
// the folder lacks, or still has, may give it away.
import ./folders { factory_folders }
import ./history { History, Version, places_compose }
import ./layout { Layout }
import ./outcome { fate, is_customers, is_protected }
import ./paths
import ./tree { Content, Tree }

pub data Span { oldest: Size, newest: Size } where oldest <= newest

// A file, or an empty folder's path, with the layout that the path belongs to.
pub data Located { path: Text, content: Content, layout: Size }
pub data EmptyFolder { path: Text, layout: Size }

// A link where this release changed a folder. It may lead to the new folder for the sake of old
// scripts, or to files that the release's installer didn't move.
pub data OldLink { path: Text, release: Size }

pub data Present {
  span: Span,

  // Later spans that fit equally well, and would give each file the same place.
  alternatives: List<Span> = [],

  // Files that would belong elsewhere if an installer had stopped halfway and left no trace.
  doubts: List<Ambiguity> = [],
  old_links: List<OldLink> = [],
  files: List<Located>,
  empty_folders: List<EmptyFolder>,
}

pub spec fn Present.contents(self) -> [Content] { @files.map(file => file.content) }

// Whether these are just the tree's files, each in a layout of the span.
pub spec fn Present.locates(self, tree: Tree) -> Bool {
  @files.size == tree.files.size and every index, file in @files {
    file.path == tree.files[index].path
      and file.content == tree.files[index].content
      and @span.oldest <= file.layout <= @span.newest
  }
}

pub type Unclear = not_a_data_folder | ambiguous(List<Ambiguity>)

// The path fits both layouts, and where the file belongs depends on which it's from.
pub data Ambiguity { path: Text, older: Size, newer: Size }

// Returns the folders in which `next` makes room for something other than what they held before.
fn refilled_folders(previous: Layout, next: Layout) -> List<Text> {
  fresh = next.folders.keys().filter(folder => {
    not previous.folders.has(folder) or not paths.is_inside(next.route("{folder}/"), folder)
  })

  fresh + next.changes.flat_map(change => change.destinations())
}

pub type Layouts { history: read History, refilled: List<List<Text>> }

pub fn Layouts.of(history: History) -> Layouts {
  var refilled: List<List<Text>> = [[]]
  for index in 1..history.releases.size {
    (previous, next) = (history.releases[index - 1].layout, history.releases[index].layout)
    refilled.push(refilled_folders(previous, next))
  }

  Layouts { history, refilled }
}

// Returns the layouts that have a folder for a file at `path`, in order.
fn Layouts.with_room_for(self, path: Str) -> List<Size> {
  var found = List<Size>(), is_vacated = false
  for index, release in @history.releases {
    is_refilled = @refilled[index].any(folder => paths.is_inside(path, folder))
    if is_refilled or release.default_at(path) is not none {
      is_vacated = false
    } else if release.layout.route(path) != path {
      is_vacated = true
    }

    is_declared = release.layout.folders.any((folder, _) => paths.is_inside(path, folder))
    is_own_folder = path.strip_suffix("/") is some(name) and release.layout.folders.has(name)
    if is_own_folder or (is_declared and not is_vacated) { found.push(index) }
  }

  found
}

// `sign` has the layouts that a file points to, if any, and `possible` all that it could be from.
// Both are in order.
data Fit { path: Text, sign: List<Size>, possible: List<Size> }

fn Layouts.fit(self, path: Str, content: Content?, recorded: Size?) -> Fit {
  claim result.path == path

  by_place = @with_room_for(path)
  some(:hashed(digest)) = content else return Fit { path, sign: by_place, possible: by_place }

  var shipping = List<Size>()
  for index, release in @history.releases {
    if release.factory.get(path) == digest { shipping.push(index) }
  }

  last_installing = @history.releases.find_last_where(release => release.default_at(path) == digest)
    else return Fit { path, sign: by_place, possible: by_place }

  // A calibration or a measurement can have any contents, and may well equal an earlier release's
  // factory file.
  protecting = by_place.filter(layout => @history.releases[layout].layout.protects(path))

  // The last upgrade may have moved a customer's copy here, or an installer an old default.
  receiving = by_place.filter(layout => {
    layout == recorded or @history.versions[layout].has(Version { path, digest })
  })

  // Installers don't replace a .factory copy, so it doesn't show which release was installed. It
  // only rules out the later layouts that would have moved it away.
  first_shipping = shipping.first() else {
    fitting = by_place.filter(layout => {
      layout <= last_installing or protecting.has(layout) or receiving.has(layout)
    })

    return Fit { path, sign: fitting, possible: fitting }
  }

  // If a later layout protects the path, the contents don't show that the folder is an old one.
  possible = (shipping + protecting + receiving).sorted()
  if protecting.all(layout => layout < first_shipping) {
    return Fit { path, sign: shipping, possible }
  }

  Fit { path, sign: possible.filter(layout => layout >= first_shipping), possible }
}

// Whether a file in one of this layout's folders would be taken for an earlier release's leftover,
// by its path or by its bytes.
pub fn Layouts.is_left_over(self, path: Str, content: Content, layout: Size) -> Bool {
  if layout == 0 { return false }
  if not @with_room_for(path).has(layout) { return true }
  if content is not :hashed(_) { return false }
  sign = @fit(path, content, none).sign
  not sign.has(layout) and sign.any(earlier => earlier < layout)
}

fn Span.has(self, layout: Size) -> Bool { @oldest <= layout <= @newest }

// Returns the spans of this length that have a layout from each of `signs`, with the oldest first.
fn fitting_spans(signs: Set<List<Size>>, layout_count: Size, length: Size) -> List<Span> {
  var spans = List<Span>()
  for oldest in 0..layout_count - length {
    span = Span { oldest, newest: oldest + length }
    if signs.all(sign => sign.any(layout => span.has(layout))) { spans.push(span) }
  }

  spans
}

fn shortest_spans(signs: Set<List<Size>>, layout_count: Size) -> List<Span> {
  claim not result.is_empty()

  for length in 0..layout_count {
    spans = fitting_spans(signs, layout_count, length)
    if not spans.is_empty() { return spans }
  }

  panic("no sign is empty, so the span of all the layouts fits")
}

// Returns the earlier releases' folders that no layout in `span` has, or has had one moved to.
fn given_up_folders(history: History, span: Span) -> Set<Text> {
  var earlier = Set<Text>(), routed = List<Text>()
  for index, release in history.releases[..span.oldest] {
    for folder, _ in release.layout.folders {
      earlier.add(folder)
      routed.push(history.route("{folder}/", index, span.oldest))
    }
  }

  var in_use = tree.folders_holding(routed)
  for index in span.oldest..=span.newest {
    in_use.add_all(factory_folders(history.releases[index]))
  }

  earlier.difference(in_use)
}

// Counts what `span` leaves unexplained in a folder that has the `found` paths: each folder or
// factory file that's missing, and each folder that an earlier release should have taken away.
fn oddities(history: History, found: Set<Text>, span: Span) -> Int {
  (first, last) = (history.releases[span.oldest], history.releases[span.newest])
  missing_folders = first.layout.folders.keys().count(folder => {
    moved = history.route("{folder}/", span.oldest, span.newest)
    successor = moved.trim_suffix("/")
    last.layout.folders.has(successor) and not found.has(folder) and not found.has(successor)
  })

  missing_files = first.factory.keys().count(path => {
    successor = history.route(path, span.oldest, span.newest)
    last.factory.has(successor) and not found.has(path) and not found.has(successor)
  })

  left_over = given_up_folders(history, span).count(folder => found.has(folder))
  missing_folders + missing_files + left_over
}

// Returns those of `others` that explain the folder better than any of `spans` does.
fn likelier_spans(history: History, tree: Tree, spans: [Span], others: [Span]) -> List<Span> {
  // A file at a factory file's path has been read, so the measurements can be left out.
  var found = Set.of(tree.folders)
  for file in tree.files {
    if file.content is not :unread(_) { found.add(file.path) }
  }

  fewest = spans.map(span => oddities(history, found, span)).min() else panic("some span fits")
  others.filter(span => oddities(history, found, span) < fewest)
}

// Whether the file could be from this layout.
spec fn Fit.allows(self, layout: Size, spans: [Span], suspected: [Span]) -> Bool {
  @possible.has(layout)
    and ((any span in spans { span.oldest <= layout <= span.newest })
      or (@sign.has(layout) and any span in suspected { span.oldest <= layout <= span.newest }))
}

// Whether it makes no difference to the file's place which of those layouts it's from.
spec fn Fit.is_clear(self, history: History, spans: [Span], suspected: [Span]) -> Bool {
  every newer in 0..history.releases.size {
    every older in 0..newer {
      if @allows(older, spans, suspected) and @allows(newer, spans, suspected) {
        history.place(@path, older, newer) == @path
      }
    }
  }
}

// Returns two layouts that the file could be from, if they'd give it different places. A
// `suspected` span only counts where the file points to it, since the rest would take two
// coincidences.
fn ambiguity(history: History, fit: Fit, spans: [Span], suspected: [Span]) -> Ambiguity? {
  claim if result is some(found) {
    found.path == fit.path and not fit.is_clear(history, spans, suspected)
  } else {
    fit.is_clear(history, spans, suspected)
  }

  possible = fit.possible.filter(layout => {
    spans.any(span => span.has(layout))
      or (fit.sign.has(layout) and suspected.any(span => span.has(layout)))
  })

  for index in 1..possible.size {
    invariant every j in 0..min(index, possible.size) {
      every i in 0..j {
        possible[i] <= possible[j] < history.releases.size
          and history.place(fit.path, possible[i], possible[j]) == fit.path
      }
    }

    (older, newer) = (possible[index - 1], possible[index])
    if history.route(fit.path, older, newer) != fit.path {
      return Ambiguity { path: fit.path, older, newer }
    }

    prove every first in 0..older + 1 {
      history.place(fit.path, first, newer)
        == history.place(history.place(fit.path, first, older), older, newer)
    } by {
      places_compose(history, fit.path, first, older, newer)
    }
  }

  none
}

// Whether the file is still there, as the customer's, in each later layout that it could be from
// and that protects it.
spec fn Fit.keeps_protection(self, history: History, file: Located, spans: [Span]) -> Bool {
  every layout in file.layout + 1..history.releases.size {
    if @allows(layout, spans, []) and history.releases[layout].layout.protects(file.path) {
      is_customers(history, file, layout + 1)
    }
  }
}

// Returns a later layout in which the file would be protected, if it isn't sure to last until then.
// Its place is the same either way, but in its own layout it may be a default, and be removed.
fn lost_protection(history: History, fit: Fit, file: Located, spans: [Span]) -> Ambiguity? {
  claim if result is none { fit.keeps_protection(history, file, spans) }

  if file.content is not :hashed(_) { return none }
  for layout in file.layout + 1..history.releases.size {
    is_reported = fit.possible.has(layout) and spans.any(span => span.has(layout))
    if is_reported
        and history.releases[layout].layout.protects(file.path)
        and fate(history, file, layout) is not :kept(_) {
      return Ambiguity { path: file.path, older: file.layout, newer: layout }
    }
  }

  none
}

// Whether the file is kept by an upgrade to any release, if one of the `spans` has a layout before
// its own that protects it.
spec fn keeps_earlier_protection(history: History, file: Located, spans: [Span]) -> Bool {
  file.layout < history.releases.size and every layout in 0..file.layout {
    if (any span in spans { span.oldest <= layout <= span.newest })
        and history.releases[layout].layout.protects(file.path) {
      is_protected(history, file) or is_customers(history, file, history.releases.size)
    }
  }
}

// Returns an earlier layout in which the file would be protected, if it isn't in its own, and some
// release would take it for a default.
fn lost_earlier_protection(history: History, file: Located, spans: [Span]) -> Ambiguity? {
  require file.layout < history.releases.size
  claim if result is none { keeps_earlier_protection(history, file, spans) }

  if file.content is not :hashed(_) or history.releases[file.layout].layout.protects(file.path) {
    return none
  }

  for layout in 0..file.layout {
    if spans.any(span => span.has(layout))
        and history.releases[layout].layout.protects(file.path)
        and fate(history, file, history.newest()) is not :kept(_) {
      return Ambiguity { path: file.path, older: layout, newer: file.layout }
    }
  }

  none
}

// Chooses the layout that the file is upgraded from.
fn Fit.layout_in(self, span: Span) -> Size {
  @possible.last_where(layout => span.has(layout)) else span.oldest
}

// Nothing shows whether the files behind a link have been moved, so it gets the earliest layout.
fn Fit.link_layout_in(self, span: Span) -> Size {
  @possible.first_where(layout => span.has(layout)) else span.oldest
}

// This program refuses to pass such a link, so the releases up to `recorded` don't count.
fn old_link(history: History, file: Located, recorded: Size?) -> OldLink? {
  if file.content is not :link(_) { return none }
  for release in (recorded else 0) + 1..=file.layout {
    if history.releases[release].layout.changes_folder(file.path) {
      return OldLink { path: file.path, release }
    }
  }

  none
}

// `recorded` is the release that this program last brought the folder to. It's one more sign, and
// doesn't overrule the files, since a backup may have been restored, or another installer may have
// gone further.
pub fn identify(history: History, tree: Tree, recorded: Size? = none) -> Present {
  claim if succeeds { result.locates(tree) }

  // **No file's place is a guess.** Of the layouts that are reported, all that it fits agree.
  claim if succeeds {
    every file in tree.files {
      if Layouts.of(history).fit(file.path, file.content, recorded) returns fit {
        fit.is_clear(history, [result.span] + result.alternatives, [])
      }
    }
  }

  // **What may be a calibration isn't given up as an earlier release's default.**
  claim if succeeds {
    every file in result.files {
      if Layouts.of(history).fit(file.path, file.content, recorded) returns fit {
        fit.keeps_protection(history, file, [result.span] + result.alternatives)
      }
    }
  }

  // **Nor as a later one's,** whichever release the folder then goes to.
  claim if succeeds {
    every file in result.files {
      keeps_earlier_protection(history, file, [result.span] + result.alternatives)
    }
  }

  layouts = Layouts.of(history)
  var fits = tree.files.map(file => layouts.fit(file.path, file.content, recorded))
  fits.append(tree.empty_folders().map(path => layouts.fit(path, none, recorded)))

  var signs = Set<List<Size>>()
  for fit in fits {
    if not fit.sign.is_empty() { signs.add(fit.sign) }
  }

  if recorded is some(layout) and shortest_spans(signs, history.releases.size)[0].oldest <= layout {
    signs.add([layout])
  }

  if signs.is_empty() { fail Unclear.not_a_data_folder }
  spans = shortest_spans(signs, history.releases.size)

  // An installer may have stopped between any two releases, except those that this program passed.
  var halfway = fitting_spans(signs, history.releases.size, 1)
  if recorded is some(layout) { halfway.retain(span => span.oldest >= layout) }
  likelier = likelier_spans(history, tree, spans, halfway)
  ambiguities = fits.filter_map(fit => ambiguity(history, fit, spans, likelier))
  if not ambiguities.is_empty() { fail Unclear.ambiguous(ambiguities) }
  prove every fit in fits { ambiguity(history, fit, spans, likelier) is none }
  prove every fit in fits { fit.is_clear(history, spans, []) }
  prove [spans[0]] + spans[1..] == spans

  var files = List<Located>()
  for index, file in tree.files {
    fit = fits[index]
    layout = if file.content is :link(_) {
      fit.link_layout_in(spans[0])
    } else {
      fit.layout_in(spans[0])
    }

    files.push(Located { path: file.path, content: file.content, layout })
  }

  var at_risk = List<Ambiguity>()
  for index, file in files {
    invariant if at_risk.is_empty() {
      every done in 0..index {
        fits[done].keeps_protection(history, files[done], spans)
          and keeps_earlier_protection(history, files[done], spans)
      }
    }

    lost = lost_protection(history, fits[index], file, spans)
      else lost_earlier_protection(history, file, spans)
    if lost is some(found) { at_risk.push(found) }
  }

  if not at_risk.is_empty() { fail Unclear.ambiguous(at_risk) }
  empty_folders = fits[files.size..].map(fit => {
    EmptyFolder { path: fit.path, layout: fit.layout_in(spans[0]) }
  })

  doubts = fits[..files.size].filter_map(fit => ambiguity(history, fit, spans, halfway))
  old_links = files.filter_map(file => old_link(history, file, recorded))
  Present { span: spans[0], alternatives: copy spans[1..], doubts, old_links, files, empty_folders }
}

// Takes the technician's word that the whole folder is in one layout.
pub fn assume(tree: Tree, layout: Size) -> Present {
  claim result.locates(tree)

  Present {
    span: Span { oldest: layout, newest: layout },
    files: tree.files.map(file => Located { path: file.path, content: file.content, layout }),
    empty_folders: tree.empty_folders().map(path => EmptyFolder { path, layout }),
  }
}
