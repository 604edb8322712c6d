// Decides which existing folder gives each folder of the upgraded tree its owner and permissions,
// so that the instrument's software can still write where it could before. That's the folder's
// donor.
//
// 1. The releases decide first. succession.stet follows their folders through each one in turn,
//    along with a sample of the customer's.
// 2. The sample leaves out folders that only ever move whole, such as most runs. Their donor is the
//    folder that their contents come from, by the plan's own moves.
// 3. A folder that neither of those knows has the same donor as its parent.
import ./assignment { Step }
import ./handover { Handovers }
import ./history { History }
import ./identify { Present }
import ./paths
import ./reuse { is_vacated }
import ./succession { donors_in_turn }

pub type Donors { by_releases: Map<Text, Text>, by_moves: Handovers }

pub fn Donors.of(
  history: History,
  present: Present,
  steps: [Step],
  existing: [Text],
  target: Size,
) -> Donors {
  by_releases = donors_in_turn(history, present, existing, target)
  vacated = existing.filter(folder => is_vacated(history, present.span, target, folder))
  var by_moves = Handovers.of(existing, vacated)
  for step in steps { by_moves.note_move(step.file.path, step.destination) }
  for folder in present.empty_folders {
    by_moves.note_move(folder.path, history.route(folder.path, folder.layout, target))
  }

  Donors { by_releases, by_moves }
}

// Returns the donor of the folder that `path` is in. "" is the data folder itself.
pub fn Donors.above(self, path: Str) -> Text {
  for folder in paths.folders_above(path) {
    if @by_releases.get(folder) is some(donor) { return donor }
    if @by_moves.donor_of(folder) is some(donor) { return donor }
  }

  ""
}
