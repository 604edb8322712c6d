// Which folders an upgrade makes and removes.
import ./history { History }
import ./identify { EmptyFolder }
import ./paths { lies_in }
import ./release { Release }
import ./tree { folders_holding }

// Returns the folders that a new installation of this release has.
pub fn factory_folders(release: Release) -> Set<Text> {
  declared = release.layout.folders.map((folder, _) => "{folder}/")
  folders_holding(declared + release.factory.keys())
}

// Returns every folder of the upgraded tree, given its files' paths. The customer's empty folders
// are carried along, but a release's own are only there while a release has them.
pub fn upgraded_folders(
  history: History,
  files: [Text],
  empty_folders: [EmptyFolder],
  target: Size,
) -> Set<Text> {
  claim every folder: Text {
    if any file in files { lies_in(file, folder) } { result.has(folder) }
  }

  own = history.releases.map(factory_folders)
  var carried = List<Text>()
  for layout in 0..=target {
    carried = carried.map(path => history.releases[layout].layout.route(path))
    carried.append(
      empty_folders.filter(folder => folder.layout == layout).map(folder => folder.path)
    )
    carried.retain(path => not own[layout].has(path.trim_suffix("/")))
  }

  folders_holding(files + carried).union(own[target])
}

// `depth` counts the folders between this one and the nearest thing that moves out of it.
data Predecessor { folder: Text, depth: Int }

// Says which old folder each new one takes its owner and permissions from, so that the instrument's
// software can still write where it could before. "" is the data folder itself.
pub type Models {
  existing: Set<Text>,
  vacated: Set<Text>,
  predecessors: Map<Text, Predecessor> = Map(),
  settled: Map<Text, Text>,
}

// A folder that's `vacated` loses all its files, so it can take over from another. No move changes
// the models that are already `settled`.
pub fn Models.of(
  existing: [Text],
  vacated: [Text],
  take settled: Map<Text, Text> = Map(),
) -> Models {
  Models { existing: Set.of(existing), vacated: Set.of(vacated), settled }
}

// Notes that what's at `from` goes to `to`, and so do the folders that move along with it. The
// nearest move decides, since a subfolder may be all that has left its parent.
pub fn Models.note_move(edit self, from: Str, to: Str) {
  (old_folders, new_folders) = (paths.folders_above(from), paths.folders_above(to))
  for depth, new_folder in new_folders {
    old_folder = old_folders.get(depth) else return
    has_nearer = @predecessors.get(new_folder) is some(known) and known.depth <= depth
    if old_folder != new_folder and not has_nearer {
      @predecessors[new_folder] = Predecessor { folder: old_folder, depth }
    }

    if paths.file_name(old_folder) != paths.file_name(new_folder) { return }
  }
}

// Returns the model for the folder that `path` is in.
pub fn Models.above(self, path: Str) -> Text {
  for folder in paths.folders_above(path) {
    if @settled.get(folder) is some(model) { return model }
    predecessor = @predecessors.get(folder)
    if @existing.has(folder) and (predecessor is none or not @vacated.has(folder)) { return folder }

    if predecessor is some(found) { return found.folder }
  }

  ""
}

test "a new folder is modeled on the one that it takes over from, or else on its parent" {
  var models = Models.of(["cal", "cal/uv", "methods"], [])
  models.note_move("cal/uv/lamp", "unit/calibration/uv/lamp")
  expect models.above("unit/calibration/uv/") == "cal/uv"
  expect models.above("unit/calibration/") == "cal"
  expect models.above("unit/") == ""
  expect models.above("methods/new/blank.gc") == "methods"
}
