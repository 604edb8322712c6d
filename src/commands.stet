// The five commands. Each opens and locks its folders here, and leaves the work to planning.stet,
// upgrading.stet or rolling_back.stet.
import io
import ./failures { Refused }
import ./kit { Kit }
import ./output { print, print_lines }
import ./planning { UpgradeRequest, find_layout, propose }
import ./record { Record }
import ./report
import ./rolling_back { RollbackRequest, preview_undo, undo_upgrade }
import ./survey
import ./upgrading { plan_and_upgrade, recover_and_upgrade }

fn lock(folder: io.Folder, shared: Bool = false) -> io.Lock {
  folder.lock(wait: 0s, shared: shared) catch io.Error { reason: :busy, .. } {
    fail Refused { reasons: [report.busy_line] }
  }
}

pub fn list_releases(releases: Path) {
  kit = Kit.open(releases)
  for index, release in kit.history.releases {
    has_files = kit.has_files(index)
    if has_files {
      for path, _ in release.factory { kit.check_file(index, path) }
    }

    print(report.release_line(kit.history, index, has_files))
  }
}

fn unfinished_record(folder: io.Folder) -> Record? {
  latest = try record.latest(folder)
  if latest.stage is :done and not latest.is_undoing() { none } else { latest }
}

pub fn status(data: Path, releases: Path) {
  // **Looking changes nothing.**
  claim never uses files except [files.read, io.Folder.lock]

  kit = Kit.open(releases)
  folder = io.Folder.open_to_read(data)
  _lock = lock(folder, shared: true)
  if unfinished_record(folder) is some(unfinished) {
    return print_lines(report.unfinished_lines(unfinished))
  }

  tree = survey.list_with_factory_files(folder, kit.history)
  present = find_layout(folder, kit.history, tree, none)
  print_lines(report.layout_lines(kit.history, present))
  print(report.newest_line(kit.history))
}

pub fn show_preview(data: Path, releases: Path, request: UpgradeRequest) {
  // **Looking changes nothing.**
  claim never uses files except [files.read, io.Folder.lock]

  kit = Kit.open(releases)
  folder = io.Folder.open_to_read(data)
  _lock = lock(folder, shared: true)
  if unfinished_record(folder) is some(unfinished) {
    print_lines(report.unfinished_lines(unfinished))
    if unfinished.is_undoing() { return }
    print_lines(report.saved_plan_heading)
    print_lines(unfinished.saved_preview(folder))
    return
  }

  proposal = propose(data, folder, kit, request)
  print_lines(proposal.lines(kit.history, request.lists_all))
}

pub fn upgrade(data: Path, releases: Path, request: UpgradeRequest) {
  kit = Kit.open(releases)
  folder = io.Folder.open_to_edit(data)
  _lock = lock(folder)
  if unfinished_record(folder) is some(unfinished) {
    recover_and_upgrade(data, folder, kit, unfinished, request)
  } else {
    plan_and_upgrade(data, folder, kit, request)
  }
}

fn record_to_undo(folder: io.Folder) -> Record {
  record.latest(folder) else fail Refused { reasons: [report.nothing_to_undo_line] }
}

pub fn preview_rollback(data: Path, request: RollbackRequest) {
  // **Looking changes nothing.**
  claim never uses files except [files.read, io.Folder.lock]

  folder = io.Folder.open_to_read(data)
  _lock = lock(folder, shared: true)
  preview_undo(folder, record_to_undo(folder), request)
}

pub fn rollback(data: Path, request: RollbackRequest) {
  folder = io.Folder.open_to_edit(data)
  _lock = lock(folder)
  undo_upgrade(folder, record_to_undo(folder), request)
}
