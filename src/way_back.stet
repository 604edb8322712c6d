// Follows an upgrade backward, to find where a file that was made after it would have been before.
import ./folders { factory_folders }
import ./history { History }
import ./identify { Layouts, Located }
import ./layout { Layout, retired_folder }
import ./outcome { fate, is_customers }
import ./paths { lies_in }
import ./plan { release_behind_link }
import ./tree { Content }

// The upgrade went from the layout `start` to the history's newest.
pub type WayBack {
  pub readonly history: read History,
  pub readonly start: Size,
  layouts: Layouts,

  // The first layout, from `start` on, that declares each folder.
  declared_in: Map<Text, Size>,
  needed_folders: Set<Text>,
}
  claim @start < @history.releases.size

pub fn WayBack.of(history: History, start: Size) -> WayBack {
  require start < history.releases.size

  var declared_in = Map<Text, Size>()
  for index in reverse start..history.releases.size {
    for folder, _ in history.releases[index].layout.folders { declared_in[folder] = index }
  }

  needed_folders = factory_folders(history.releases[history.newest()])
  WayBack { history, start, layouts: Layouts.of(history), declared_in, needed_folders }
}

pub fn WayBack.old_layout(self) -> read Layout { @history.releases[@start].layout }

pub fn WayBack.new_layout(self) -> read Layout { @history.releases[@history.newest()].layout }

// Returns the paths that this layout's changes send to `path`, which isn't a retired one.
fn sources_of(layout: Layout, path: Str) -> List<Text> {
  var sources: List<Text> = [path]
  for change in layout.changes {
    for to in change.destinations() {
      if paths.below(path, to) is some(rest) { sources.push("{change.source()}/{rest}") }
    }
  }

  sources.retain(source => layout.route(source) == path)
  sources
}

// A file that starts in a declared folder only ever goes to one that's been declared by then.
// Leaving out the other paths early keeps the search from growing with each release.
fn WayBack.may_pass(self, path: Str, layout: Size) -> Bool {
  paths.folders_above(path).any(folder => @declared_in.get(folder) is some(at) and at <= layout)
}

// Whether a file at `place` is in a folder of the old layout, isn't taken for a default by any of
// the upgrade's releases, and is sent to `path` by their changes.
pub spec fn WayBack.puts_back(self, place: Text, content: Content, path: Text) -> Bool {
  count = @history.releases.size
  (any folder, _ in @history.releases[@start].layout.folders { lies_in(place, folder) })
    and is_customers(@history, Located { path: place, content, layout: @start }, count)
    and @history.place(place, @start, count - 1) == path
}

// Whether the upgrade would take such a file for one of the old layout's and put it at `path`, and
// not refuse or replace it.
fn WayBack.brings(self, place: Text, content: Content, path: Str) -> Bool {
  claim if result { @puts_back(place, content, path) }

  if @old_layout().home_of(place) is none { return false }
  if @layouts.is_left_over(place, content, @start) { return false }
  (file, target) = (Located { path: place, content, layout: @start }, @history.newest())
  is_accepted = if content is :link(_) {
    release_behind_link(@history, file, target) is none
  } else {
    not @needed_folders.has(path)
  }

  is_accepted and fate(@history, file, target) is :kept(reached) and reached == path
}

// Returns the old places of the file at `path`, in order: the paths in the old layout's folders
// from which the upgrade would have brought it there. Of each folder's, only the shallowest count.
// A folder's path and places end with a slash.
pub fn WayBack.old_places(self, path: Str, content: Content) -> List<Text> {
  claim every place in result { @puts_back(place, content, path) }

  if paths.is_inside(path, retired_folder) { return [] }

  var places: List<Text> = [path]
  for index in reverse @start..@history.newest() {
    var earlier = List<Text>()
    for place in places {
      for source in sources_of(@history.releases[index + 1].layout, place) {
        if @may_pass(source, index) { earlier.push_unique(source) }
      }
    }

    places = earlier
  }

  layout = @old_layout()
  places.retain(place => @brings(place, content, path))
  shallowest = places.filter(place => {
    not places.any(other => {
      other.count("/") < place.count("/") and layout.home_of(other) == layout.home_of(place)
    })
  })

  shallowest.sorted()
}
