// Finds which folders take over from which, by what moves between them. A folder's donor is the one
// whose owner and permissions it gets, and "" is the data folder itself.
import ./paths

// `depth` counts the folders between this one and the nearest thing that moves out of it.
data Predecessor { folder: Text, depth: Int }

pub type Handovers {
  existing: Set<Text>,
  vacated: Set<Text>,
  predecessors: Map<Text, Predecessor> = Map(),
}

// A folder that's `vacated` loses all its files, so it can take over from another.
pub fn Handovers.of(existing: [Text], vacated: [Text]) -> Handovers {
  Handovers { existing: Set.of(existing), vacated: Set.of(vacated) }
}

// Notes that what's at `from` goes to `to`, and so do the folders that move along with it. The
// nearest move decides, since a subfolder may be all that has left its parent.
pub fn Handovers.note_move(edit self, from: Str, to: Str) {
  (old_folders, new_folders) = (paths.folders_above(from), paths.folders_above(to))
  for depth, new_folder in new_folders {
    old_folder = old_folders.get(depth) else return
    has_nearer = @predecessors.get(new_folder) is some(known) and known.depth <= depth
    if old_folder != new_folder and not has_nearer {
      @predecessors[new_folder] = Predecessor { folder: old_folder, depth }
    }

    if paths.file_name(old_folder) != paths.file_name(new_folder) { return }
  }
}

// A folder that's already there is its own donor, unless it's vacated and takes over from another.
// Returns none for a new folder that takes over from no other.
pub fn Handovers.donor_of(self, folder: Str) -> Text? {
  predecessor = @predecessors.get(folder)
  if @existing.has(folder) and (predecessor is none or not @vacated.has(folder)) { return folder }
  (try predecessor).folder
}

// Returns the donor of the folder that `path` is in, or else of the nearest one above it.
pub fn Handovers.donor_above(self, path: Str) -> Text {
  for folder in paths.folders_above(path) {
    if @donor_of(folder) is some(donor) { return donor }
  }

  ""
}

test "a new folder's donor is the one that it takes over from, or else its parent's" {
  var handovers = Handovers.of(["cal", "cal/uv", "methods"], [])
  handovers.note_move("cal/uv/lamp", "unit/calibration/uv/lamp")
  expect handovers.donor_above("unit/calibration/uv/") == "cal/uv"
  expect handovers.donor_above("unit/calibration/") == "cal"
  expect handovers.donor_above("unit/") == ""
  expect handovers.donor_above("methods/new/blank.gc") == "methods"
}
