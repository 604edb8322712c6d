// What each command does, from reading its folders to printing the result.
import io
import printf
import ./derived
import ./failures { Refused, Stopped }
import ./kit { Kit }
import ./output { print, print_lines }
import ./plan
import ./planning { UpgradeRequest, find_layout, propose, target_of }
import ./prepare
import ./preview
import ./record { Record }
import ./report
import ./rolling_back { RollbackRequest, preview_undo, undo_upgrade }
import ./survey
import ./transfer
import ./warnings { warn_about_defaults, warn_about_folders }

fn lock(folder: io.Folder, shared: Bool = false) -> io.Lock {
  folder.lock(wait: 0s, shared: shared) catch io.Error { reason: :busy, .. } {
    fail Refused { reasons: [report.busy_line] }
  }
}

pub fn list_releases(releases: Path) {
  kit = Kit.open(releases)
  for index, release in kit.history.releases {
    has_files = kit.has_files(index)
    if has_files {
      for path, _ in release.factory { kit.check_file(index, path) }
    }

    print(report.release_line(kit.history, index, has_files))
  }
}

fn unfinished_record(folder: io.Folder) -> Record? {
  latest = try record.latest(folder)
  if latest.stage is :done and not latest.is_undoing() { none } else { latest }
}

pub fn status(data: Path, releases: Path) {
  // **Looking changes nothing.**
  claim never uses files except [files.read, io.Folder.lock]

  kit = Kit.open(releases)
  folder = io.Folder.open_to_read(data)
  _lock = lock(folder, shared: true)
  if unfinished_record(folder) is some(unfinished) {
    return print_lines(report.unfinished_lines(unfinished))
  }

  tree = survey.list_with_factory_files(folder, kit.history)
  present = find_layout(folder, kit.history, tree, none)
  print_lines(report.layout_lines(kit.history, present))
  print(report.newest_line(kit.history))
}

pub fn show_preview(data: Path, releases: Path, request: UpgradeRequest) {
  // **Looking changes nothing.**
  claim never uses files except [files.read, io.Folder.lock]

  kit = Kit.open(releases)
  folder = io.Folder.open_to_read(data)
  _lock = lock(folder, shared: true)
  if unfinished_record(folder) is some(unfinished) {
    print_lines(report.unfinished_lines(unfinished))
    if unfinished.is_undoing() { return }
    print_lines(report.saved_plan_heading)
    print_lines(unfinished.saved_preview(folder))
    return
  }

  proposal = propose(data, folder, kit, request)
  print_lines(proposal.lines(kit.history, request.lists_all))
}

// Undoes an upgrade that failed, so that the instrument can still be used, and returns whether that
// worked. The record is read again, since a rename that failed may still have changed its stage.
fn try_to_undo(folder: io.Folder) -> Bool {
  {
    upgrade = record.latest(folder) else panic("the upgrade has a record")
    undo_upgrade(folder, upgrade, RollbackRequest {})
  } catch _ {
    return false
  }

  true
}

fn carry_out(folder: io.Folder, take upgrade: Record, is_resumed: Bool) {
  merges = derived.merges(folder, upgrade)
  {
    lookback = derived.look_back(folder, upgrade)
    transfer.finish_upgrade(folder, edit upgrade, lookback, merges, is_resumed)
  } catch failure {
    reasons: List<Text> = match failure {
      transfer.Changed(changed) => report.changed_lines(merges, changed.path)
      transfer.Unmergeable(found) => found.merges.map(report.merge_line)
      transfer.Stray(stray) => [report.obstacle_line(:stray(stray.path))]
      io.Error(e) => {
        // The cause may be a twin that went just before it was to be moved.
        broken = transfer.broken_merges(folder, upgrade, merges) catch _ { [] }
        [e.unquoted()] + broken.map(report.merge_line)
      }
    }

    fail Stopped { reasons, is_undone: try_to_undo(folder) }
  }

  warn_about_folders(folder, upgrade.changes.new_folders)
  warn_about_defaults(folder, upgrade.changes.replacements)
  print(report.upgraded_line(upgrade))
}

fn plan_and_upgrade(data: Path, folder: io.Folder, kit: Kit, request: UpgradeRequest) {
  // **One plan** is shown, recorded and carried out.
  claim plan.make.calls.size <= 1
  claim before preview.lines(_, shown, _) { last plan.make returned made and made == shown }
  claim before prepare.write_record(_, _, recorded, _) {
    last plan.make returned made and made == recorded
  }

  claim before carry_out(_, upgrade, _) { last record.commit returned saved and saved == upgrade }

  proposal = propose(data, folder, kit, request)
  print_lines(proposal.lines(kit.history, request.lists_all))
  if proposal.plan.is_empty() { return }

  saved_lines = proposal.lines(kit.history, true).map(line => printf.replace_control_chars(line))
  carry_out(
    folder,
    prepare.write_record(folder, kit, proposal.plan, saved_lines),
    is_resumed: false,
  )
}

pub fn upgrade(data: Path, releases: Path, request: UpgradeRequest) {
  kit = Kit.open(releases)
  folder = io.Folder.open_to_edit(data)
  _lock = lock(folder)
  var unfinished =
    unfinished_record(folder) else return plan_and_upgrade(data, folder, kit, request)

  print(report.unfinished_line(unfinished))
  if unfinished.is_undoing() {
    undo_upgrade(folder, unfinished, RollbackRequest { lists_all: request.lists_all })
    return plan_and_upgrade(data, folder, kit, request)
  }

  if unfinished.changes.release != kit.history.name(target_of(kit.history, request)) {
    fail Refused { reasons: [report.finish_first_line(unfinished)] }
  }

  transfer.drop_second_names(folder, unfinished)
  carry_out(folder, unfinished, is_resumed: true)

  // The instrument may have saved more files in the old layout since that plan was made.
  if request.from is none { plan_and_upgrade(data, folder, kit, request) }
}

fn record_to_undo(folder: io.Folder) -> Record {
  record.latest(folder) else fail Refused { reasons: [report.nothing_to_undo_line] }
}

pub fn preview_rollback(data: Path, request: RollbackRequest) {
  // **Looking changes nothing.**
  claim never uses files except [files.read, io.Folder.lock]

  folder = io.Folder.open_to_read(data)
  _lock = lock(folder, shared: true)
  preview_undo(folder, record_to_undo(folder), request)
}

pub fn rollback(data: Path, request: RollbackRequest) {
  folder = io.Folder.open_to_edit(data)
  _lock = lock(folder)
  undo_upgrade(folder, record_to_undo(folder), request)
}
