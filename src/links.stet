// Which symbolic links an upgrade breaks. Each is judged by its text, on paper. No other link is
// followed, and nothing outside the data folder is looked at.
import ./assignment { Step }
import ./history { History }
import ./identify { Present }
import ./paths
import ./plan { Plan }
import ./release { records_folder }
import ./tree { Content }

pub data Link { path: Text, text: Text }

// The data folder's absolute path, and its path on the command line, by which a link may also know
// it. Neither ends with a slash.
pub data Top { real: Text, given: Text }

// What a link points to.
type Target =
  | file(Text)  // This may be another link.
  | folder(Text)
  | behind(link: Text, rest: Text)
  | fixed(Text)  // No upgrade changes what's at this absolute path.

// The data folder, before the upgrade or after it.
data View { top: Top, files: Map<Text, Content>, folders: Set<Text> }

fn View.is_link(self, path: Str) -> Bool { @files.get(path) is some(:link(_)) }

// Returns what's at an absolute path, or none if that's known to be nothing.
fn View.at(self, place: Str) -> Target? {
  path = paths.below(place, @top.real) else return :fixed(place)
  if paths.is_at_or_inside(path, records_folder) { return :fixed(place) }
  if @files.has(path) { return :file(path) }
  if @folders.has(path) { return :folder(path) }
  link = try paths.folders_above(path).first_where(above => @is_link(above))
  :behind(link, path[link.size..])
}

// Returns what a link at `path` with this text points to, if anything.
fn View.target_of(self, path: Str, text: Str) -> Target? {
  var place = if text.starts_with("/") { "" } else { parent_of("{@top.real}/{path}") }
  for name in text.split('/') {
    if try @at(place) is :file(passed) and not @is_link(passed) { return none }
    place = match name {
      "" | "." => place
      ".." => parent_of(place)
      else => "{place}/{name}"
    }

    if place == @top.given { place = @top.real }
  }

  @at(place)
}

fn parent_of(place: Str) -> Text { place.cut_last('/').0 }

fn view_after(top: Top, plan: Plan, existing: [Text]) -> View {
  var files = Map.of(plan.installs, install => (install.path, Content.hashed(install.digest)))
  for step in plan.steps {
    if step.is_placed { files[step.destination] = step.file.content }
  }

  var folders = Set.of(existing).difference(Set.of(plan.old_folders))
  folders.extend(plan.new_folders.map(folder => folder.path))
  View { top, files, folders }
}

// Returns the layout of each folder that there is, which is the latest of anything in it.
fn folder_layouts(present: Present) -> Map<Text, Size> {
  var layouts = Map<Text, Size>()
  contents = present.files.map(file => (file.path, file.layout))
    + present.empty_folders.map(folder => (folder.path, folder.layout))
  for (path, layout) in contents {
    for folder in paths.folders_above(path) {
      edit known = layouts.get_or_insert(folder, layout)
      known = max(known, layout)
    }
  }

  layouts
}

// Whether the file's destination then has that file, an identical one, or the target's default.
fn lives_on(history: History, plan: Plan, step: Step, after: View) -> Bool {
  found = after.files.get(step.destination) else return false
  shipped = history.releases[plan.target].default_at(step.destination)
  found == step.file.content or (found is :hashed(digest) and shipped == digest)
}

// Returns those of `links` that point to something now, and won't point to it or to its
// replacement afterwards.
pub fn broken_by(
  history: History,
  present: Present,
  plan: Plan,
  top: Top,
  links: [Link],
) -> List<Link> {
  layouts = folder_layouts(present)
  files = Map.of(present.files, file => (file.path, file.content))
  before = View { top, files, folders: Set.of(layouts.keys()) }
  after = view_after(top, plan, layouts.keys())
  steps = Map.of(plan.steps, step => (step.file.path, step))
  links.filter(link => {
    wanted: Target = match before.target_of(link.path, link.text) else return false {
      :file(path) => {
        if not lives_on(history, plan, steps[path], after) { return true }
        :file(steps[path].destination)
      }
      :folder(path) =>
        :folder(history.route("{path}/", layouts[path], plan.target).trim_suffix("/"))
      :behind(path, rest) => :behind(steps[path].destination, rest)
      :fixed(place) => :fixed(place)
    }

    after.target_of(steps[link.path].destination, link.text) != wanted
  })
}
