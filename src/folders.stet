// Which folders an upgrade makes and removes.
import ./history { History }
import ./identify { EmptyFolder }
import ./paths
import ./release { Release }
import ./tree { folders_holding }

// Returns the folders that a new installation of this release has.
pub fn factory_folders(release: Release) -> Set<Text> {
  declared = release.layout.folders.map((folder, _) => "{folder}/")
  folders_holding(declared + release.factory.keys())
}

// Returns every folder of the upgraded tree, given its files' paths. The customer's empty folders
// are carried along, but a release's own are only there while a release has them.
pub fn upgraded_folders(
  history: History,
  files: [Text],
  empty_folders: [EmptyFolder],
  target: Size,
) -> Set<Text> {
  own = history.releases.map(factory_folders)
  var carried = List<Text>()
  for layout in 0..=target {
    carried = carried.map(path => history.releases[layout].layout.route(path))
    carried.append(
      empty_folders.filter(folder => folder.layout == layout).map(folder => folder.path)
    )
    carried.retain(path => not own[layout].has(path.trim_suffix("/")))
  }

  folders_holding(files + carried).union(own[target])
}

// Says which old folder each new one takes its owner and permissions from, so that the instrument's
// software can still write where it could before. "" is the data folder itself.
pub type Models { existing: Set<Text>, predecessors: Map<Text, Text> = Map() }

pub fn Models.of(existing: [Text]) -> Models { Models { existing: Set.of(existing) } }

// Notes that what's at `from` goes to `to`, and so do the folders that move along with it.
pub fn Models.note_move(edit self, from: Str, to: Str) {
  (old_folders, new_folders) = (paths.folders_above(from), paths.folders_above(to))
  for depth, new_folder in new_folders {
    old_folder = old_folders.get(depth) else return
    _ = @predecessors.get_or_insert(new_folder, old_folder)
    if paths.file_name(old_folder) != paths.file_name(new_folder) { return }
  }
}

// Returns the model for the folder that `path` is in.
pub fn Models.above(self, path: Str) -> Text {
  for folder in paths.folders_above(path) {
    if @existing.has(folder) { return folder }
    if @predecessors.get(folder) is some(predecessor) { return predecessor }
  }

  ""
}

test "a new folder is modeled on the one that it takes over from, or else on its parent" {
  var models = Models.of(["cal", "cal/uv", "methods"])
  models.note_move("cal/uv/lamp", "unit/calibration/uv/lamp")
  expect models.above("unit/calibration/uv/") == "cal/uv"
  expect models.above("unit/calibration/") == "cal"
  expect models.above("unit/") == ""
  expect models.above("methods/new/blank.gc") == "methods"
}
