// Runs an upgrade, undoes one that fails, and recovers from a run that stopped halfway.
import io
import printf
import ./derived
import ./failures { Refused, Stopped }
import ./kit { Kit }
import ./output { print, print_lines }
import ./plan
import ./planning { UpgradeRequest, propose, target_of }
import ./prepare
import ./preview
import ./record { Record }
import ./report
import ./rolling_back { RollbackRequest, undo_upgrade }
import ./transfer
import ./warnings { warn_about_defaults, warn_about_folders }

// Undoes an upgrade that failed, so that the instrument can still be used, and returns whether that
// worked. The record is read again, since a rename that failed may still have changed its stage.
fn try_to_undo(folder: io.Folder) -> Bool {
  {
    upgrade = record.latest(folder) else panic("the upgrade has a record")
    undo_upgrade(folder, upgrade, RollbackRequest {})
  } catch _ {
    return false
  }

  true
}

// Takes a saved upgrade to its end, or else undoes it if that's possible.
fn complete(folder: io.Folder, take upgrade: Record, is_resumed: Bool) {
  merges = derived.merges(folder, upgrade)
  {
    lookback = derived.look_back(folder, upgrade)
    transfer.finish_upgrade(folder, edit upgrade, lookback, merges, is_resumed)
  } catch failure {
    reasons: List<Text> = match failure {
      transfer.Changed(changed) => report.changed_lines(merges, changed.path)
      transfer.Unmergeable(found) => found.merges.map(report.merge_line)
      transfer.Stray(stray) => [report.obstacle_line(:stray(stray.path))]
      io.Error(e) => {
        // The cause may be a twin that went just before it was to be moved.
        broken = transfer.broken_merges(folder, upgrade, merges) catch _ { [] }
        [e.unquoted()] + broken.map(report.merge_line)
      }
    }

    fail Stopped { reasons, is_undone: try_to_undo(folder) }
  }

  warn_about_folders(folder, upgrade.changes.new_folders)
  warn_about_defaults(folder, upgrade.changes.replacements)
  print(report.upgraded_line(upgrade))
}

pub fn plan_and_upgrade(data: Path, folder: io.Folder, kit: Kit, request: UpgradeRequest) {
  // **One plan** is shown, recorded and carried out.
  claim plan.make.calls.size <= 1
  claim before preview.lines(_, shown, _) { last plan.make returned made and made == shown }
  claim before prepare.write_record(_, _, recorded, _) {
    last plan.make returned made and made == recorded
  }

  claim before complete(_, upgrade, _) { last record.commit returned saved and saved == upgrade }

  proposal = propose(data, folder, kit, request)
  print_lines(proposal.lines(kit.history, request.lists_all))
  if proposal.plan.is_empty() { return }

  saved_lines = proposal.lines(kit.history, true).map(line => printf.replace_control_chars(line))
  complete(folder, prepare.write_record(folder, kit, proposal.plan, saved_lines), is_resumed: false)
}

// Finishes the upgrade or the rollback that stopped, and then does what's left to do.
pub fn recover_and_upgrade(
  data: Path,
  folder: io.Folder,
  kit: Kit,
  take unfinished: Record,
  request: UpgradeRequest,
) {
  print(report.unfinished_line(unfinished))
  if unfinished.is_undoing() {
    undo_upgrade(folder, unfinished, RollbackRequest { lists_all: request.lists_all })
    return plan_and_upgrade(data, folder, kit, request)
  }

  if unfinished.changes.release != kit.history.name(target_of(kit.history, request)) {
    fail Refused { reasons: [report.finish_first_line(unfinished)] }
  }

  transfer.drop_second_names(folder, unfinished)
  complete(folder, unfinished, is_resumed: true)

  // The instrument may have saved more files in the old layout since that plan was made.
  if request.from is none { plan_and_upgrade(data, folder, kit, request) }
}
