// What each command does, from reading its folders to printing the result.
import io
import printf
import ./access
import ./carry
import ./derived { Lookback }
import ./failures { Refused, Stopped }
import ./history { History }
import ./kit { Kit }
import ./output { print, print_lines }
import ./plan
import ./planning { UpgradeRequest, find_layout, propose, target_of }
import ./prepare
import ./preview
import ./record { Damaged, Record }
import ./report
import ./survey
import ./transfer
import ./undo { Forecast }
import ./way_back { WayBack }

fn lock(folder: io.Folder, shared: Bool = false) -> io.Lock {
  folder.lock(wait: 0s, shared: shared) catch io.Error { reason: :busy, .. } {
    fail Refused { reasons: [report.busy_line] }
  }
}

pub fn list_releases(releases: Path) {
  kit = Kit.open(releases)
  for index, release in kit.history.releases {
    has_files = kit.has_files(index)
    if has_files {
      for path, _ in release.factory { kit.check_file(index, path) }
    }

    print(report.release_line(kit.history, index, has_files))
  }
}

fn unfinished_record(folder: io.Folder) -> Record? {
  latest = try record.latest(folder)
  if latest.stage is :done and not latest.is_undoing() { none } else { latest }
}

pub fn status(data: Path, releases: Path) {
  // **Looking changes nothing.**
  claim never uses files except [files.read, io.Folder.lock]

  kit = Kit.open(releases)
  folder = io.Folder.open_to_read(data)
  _lock = lock(folder, shared: true)
  if unfinished_record(folder) is some(unfinished) {
    return print_lines(report.unfinished_lines(unfinished))
  }

  tree = survey.list_with_factory_files(folder, kit.history)
  present = find_layout(folder, kit.history, tree, none)
  print_lines(report.layout_lines(kit.history, present))
  print(report.newest_line(kit.history))
}

pub fn show_preview(data: Path, releases: Path, request: UpgradeRequest) {
  // **Looking changes nothing.**
  claim never uses files except [files.read, io.Folder.lock]

  kit = Kit.open(releases)
  folder = io.Folder.open_to_read(data)
  _lock = lock(folder, shared: true)
  if unfinished_record(folder) is some(unfinished) {
    print_lines(report.unfinished_lines(unfinished))
    if unfinished.is_undoing() { return }
    print_lines(report.saved_plan_heading)
    print_lines(unfinished.saved_preview(folder))
    return
  }

  proposal = propose(data, folder, kit, request)
  print_lines(proposal.lines(kit.history, request.lists_all))
}

fn warn_about_access(different: [Text], noun: Str) {
  first = different.first() else return
  output.warn(report.access_warning(different.size, noun, first))
}

fn warn_about_folders(folder: io.Folder, made: [record.Folder]) {
  // The work is done by now, so a folder that can't be looked at is only a reason to warn.
  different = made.filter(each => (access.of(folder, each.path) != each.access) catch _ { true })
  warn_about_access(different.map(each => each.path), "folder")
}

fn warn_about_defaults(folder: io.Folder, installed: [record.Replacement]) {
  // Some disks call every file a program, and that doesn't keep anyone from writing.
  different = installed.filter(each => {
    (access.of(folder, each.path).for_file(false) != each.access.for_file(false)) catch _ { true }
  })

  warn_about_access(different.map(each => each.path), "file")
}

// Adds the new work to what the rollback moves, on paper.
fn forecast_carry(folder: io.Folder, edit upgrade: Record, edit lookback: Lookback) -> Forecast {
  origin = upgrade.changes.origin
    else fail Refused { reasons: [report.too_old_to_carry_line(upgrade)] }

  history = History.of(origin.releases) catch e {
    fail Damaged { path: upgrade.path, problem: e.message }
  }

  tree = survey.list_with_factory_files(folder, history)
  var whereabouts = transfer.whereabouts_of(folder, upgrade)
  way = WayBack.of(history, lookback.old_layout(origin))
  planned = carry.make(way, origin.kept, upgrade, lookback, whereabouts, tree)
  upgrade.take_on(prepare.carry_for(folder, planned))
  lookback.exempt(planned.settled)
  whereabouts.grow_by(planned.files.size, :after)
  forecast = undo.forecast(upgrade.changes, lookback, whereabouts, tree, true)
  if planned.conflicts.is_empty() { return forecast }

  // What's in the way is among the conflicts, along with what it's in the way of.
  others = forecast.obstacles.filter(each => each is not :in_the_way(_))
  fail Refused {
    reasons: planned.conflicts.map(each => report.carry_conflict_line(each))
      + others.map(each => report.obstacle_line(each)),
  }
}

// Works out what a rollback would do, or refuses it.
fn propose_rollback(
  folder: io.Folder,
  edit upgrade: Record,
  carries: Bool,
) -> (Lookback, Forecast) {
  if carries and upgrade.carry is none and upgrade.stage is not :done {
    fail Refused { reasons: [report.too_late_to_carry_line(upgrade)] }
  }

  is_carrying = carries or upgrade.carry is not none
  var lookback = derived.look_back(folder, upgrade)

  // A damaged earlier record only stops a carry, which wouldn't know how far back to go.
  if is_carrying and lookback.earlier is :damaged(damaged) { fail damaged }

  // Until old files return, all that's in the folder is in the new layout, so a carry that was
  // stopped can take in what has been saved since.
  forecast = if is_carrying and transfer.may_have_placed_files(upgrade) {
    forecast_carry(folder, edit upgrade, edit lookback)
  } else {
    transfer.forecast_rollback(folder, upgrade, lookback)
  }

  if not forecast.obstacles.is_empty() {
    fail Refused { reasons: forecast.obstacles.map(each => report.obstacle_line(each)) }
  }

  (lookback, forecast)
}

fn undo_upgrade(
  folder: io.Folder,
  take upgrade: Record,
  carries: Bool = false,
  lists_all: Bool = false,
) {
  // **What's to be carried is saved before anything moves,** so that any later run can finish it.
  claim before transfer.roll_back(_, undone, _) {
    undone.carry == (old upgrade).carry
      or any Record.save_carry(written, _) returned _ { written.carry == undone.carry }
  }

  transfer.drop_second_names(folder, upgrade)
  saved = upgrade.carry
  (lookback, forecast) = propose_rollback(folder, edit upgrade, carries)
  if upgrade.carry != saved { upgrade.save_carry(folder) }
  transfer.roll_back(folder, edit upgrade, lookback) catch failure {
    reason = match failure {
      transfer.Changed(changed) => report.obstacle_line(:edited(changed.path))
      transfer.Stray(stray) => report.obstacle_line(:stray(stray.path))
      io.Error(e) => e.unquoted()
    }

    fail Stopped { reasons: [reason], is_undone: false }
  }

  warn_about_folders(folder, upgrade.changes.old_folders)
  print_lines(report.rollback_lines(upgrade, lookback, forecast, lists_all))
  print(report.rolled_back_line(upgrade))
}

// Undoes an upgrade that failed, so that the instrument can still be used, and returns whether that
// worked. The record is read again, since a rename that failed may still have changed its stage.
fn try_to_undo(folder: io.Folder) -> Bool {
  undo_upgrade(folder, record.latest(folder) else panic("the upgrade has a record")) catch _ {
    return false
  }

  true
}

fn carry_out(folder: io.Folder, take upgrade: Record, is_resumed: Bool) {
  merges = derived.merges(folder, upgrade)
  {
    lookback = derived.look_back(folder, upgrade)
    transfer.finish_upgrade(folder, edit upgrade, lookback, merges, is_resumed)
  } catch failure {
    reasons: List<Text> = match failure {
      transfer.Changed(changed) => report.changed_lines(merges, changed.path)
      transfer.Unmergeable(found) => found.merges.map(report.merge_line)
      transfer.Stray(stray) => [report.obstacle_line(:stray(stray.path))]
      io.Error(e) => {
        // The cause may be a twin that went just before it was to be moved.
        broken = transfer.broken_merges(folder, upgrade, merges) catch _ { [] }
        [e.unquoted()] + broken.map(report.merge_line)
      }
    }

    fail Stopped { reasons, is_undone: try_to_undo(folder) }
  }

  warn_about_folders(folder, upgrade.changes.new_folders)
  warn_about_defaults(folder, upgrade.changes.replacements)
  print(report.upgraded_line(upgrade))
}

fn plan_and_upgrade(data: Path, folder: io.Folder, kit: Kit, request: UpgradeRequest) {
  // **One plan** is shown, recorded and carried out.
  claim plan.make.calls.size <= 1
  claim before preview.lines(_, shown, _) { last plan.make returned made and made == shown }
  claim before prepare.write_record(_, _, recorded, _) {
    last plan.make returned made and made == recorded
  }

  claim before carry_out(_, upgrade, _) { last record.commit returned saved and saved == upgrade }

  proposal = propose(data, folder, kit, request)
  print_lines(proposal.lines(kit.history, request.lists_all))
  if proposal.plan.is_empty() { return }

  saved_lines = proposal.lines(kit.history, true).map(line => printf.replace_control_chars(line))
  carry_out(
    folder,
    prepare.write_record(folder, kit, proposal.plan, saved_lines),
    is_resumed: false,
  )
}

pub fn upgrade(data: Path, releases: Path, request: UpgradeRequest) {
  kit = Kit.open(releases)
  folder = io.Folder.open_to_edit(data)
  _lock = lock(folder)
  var unfinished =
    unfinished_record(folder) else return plan_and_upgrade(data, folder, kit, request)

  print(report.unfinished_line(unfinished))
  if unfinished.is_undoing() {
    undo_upgrade(folder, unfinished, lists_all: request.lists_all)
    return plan_and_upgrade(data, folder, kit, request)
  }

  if unfinished.changes.release != kit.history.name(target_of(kit.history, request)) {
    fail Refused { reasons: [report.finish_first_line(unfinished)] }
  }

  transfer.drop_second_names(folder, unfinished)
  carry_out(folder, unfinished, is_resumed: true)

  // The instrument may have saved more files in the old layout since that plan was made.
  if request.from is none { plan_and_upgrade(data, folder, kit, request) }
}

fn record_to_undo(folder: io.Folder) -> Record {
  record.latest(folder) else fail Refused { reasons: [report.nothing_to_undo_line] }
}

pub fn preview_rollback(data: Path, carries: Bool, lists_all: Bool) {
  // **Looking changes nothing.**
  claim never uses files except [files.read, io.Folder.lock]

  folder = io.Folder.open_to_read(data)
  _lock = lock(folder, shared: true)
  var latest = record_to_undo(folder)
  (lookback, forecast) = propose_rollback(folder, edit latest, carries)
  print_lines(report.rollback_lines(latest, lookback, forecast, lists_all))
  print(report.would_roll_back_line(latest))
}

pub fn rollback(data: Path, carries: Bool, lists_all: Bool) {
  folder = io.Folder.open_to_edit(data)
  _lock = lock(folder)
  undo_upgrade(folder, record_to_undo(folder), carries, lists_all)
}
