// Works out what a rollback would do, and then refuses it, previews it or does it.
import io
import ./carry
import ./derived { Lookback }
import ./failures { Refused, Stopped }
import ./history { History }
import ./output { print, print_lines }
import ./prepare
import ./record { Damaged, Record }
import ./report
import ./survey
import ./transfer
import ./undo { Forecast }
import ./warnings { warn_about_folders }
import ./way_back { WayBack }

// A carry that has begun is finished, whatever `carries` says.
pub data RollbackRequest { carries: Bool = false, lists_all: Bool = false }

data Proposal { lookback: Lookback, forecast: Forecast }

// Adds the new work to what the rollback moves, on paper.
fn forecast_carry(folder: io.Folder, edit upgrade: Record, edit lookback: Lookback) -> Forecast {
  origin = upgrade.changes.origin
    else fail Refused { reasons: [report.too_old_to_carry_line(upgrade)] }

  history = History.of(origin.releases) catch e {
    fail Damaged { path: upgrade.path, problem: e.message }
  }

  tree = survey.list_with_factory_files(folder, history)
  var whereabouts = transfer.whereabouts_of(folder, upgrade)
  way = WayBack.of(history, lookback.old_layout(origin))
  planned = carry.make(way, origin.kept, upgrade, lookback, whereabouts, tree)
  upgrade.take_on(prepare.carry_for(folder, planned))
  lookback.exempt(planned.exempt)
  whereabouts.grow_by(planned.files.size, :after)
  forecast = undo.forecast(upgrade.changes, lookback, whereabouts, tree, true)
  if planned.conflicts.is_empty() { return forecast }

  // What's in the way is among the conflicts, along with what it's in the way of.
  others = forecast.obstacles.filter(each => each is not :in_the_way(_))
  fail Refused {
    reasons: planned.conflicts.map(each => report.carry_conflict_line(each))
      + others.map(each => report.obstacle_line(each)),
  }
}

// Works out what a rollback would do, or refuses it. A carry is added to `upgrade`, but isn't
// saved.
fn propose(folder: io.Folder, edit upgrade: Record, request: RollbackRequest) -> Proposal {
  if request.carries and upgrade.carry is none and upgrade.stage is not :done {
    fail Refused { reasons: [report.too_late_to_carry_line(upgrade)] }
  }

  is_carrying = request.carries or upgrade.carry is not none
  var lookback = derived.look_back(folder, upgrade)

  // A damaged earlier record only stops a carry, which wouldn't know how far back to go.
  if is_carrying and lookback.earlier is :damaged(damaged) { fail damaged }

  // Until old files return, all that's in the folder is in the new layout, so a carry that was
  // stopped can take in what has been saved since.
  forecast = if is_carrying and transfer.may_have_placed_files(upgrade) {
    forecast_carry(folder, edit upgrade, edit lookback)
  } else {
    transfer.forecast_rollback(folder, upgrade, lookback)
  }

  if not forecast.obstacles.is_empty() {
    fail Refused { reasons: forecast.obstacles.map(each => report.obstacle_line(each)) }
  }

  Proposal { lookback, forecast }
}

fn Proposal.lines(self, upgrade: Record, request: RollbackRequest) -> List<Text> {
  report.rollback_lines(upgrade, @lookback, @forecast, request.lists_all)
}

pub fn preview_undo(folder: io.Folder, take upgrade: Record, request: RollbackRequest) {
  proposal = propose(folder, edit upgrade, request)
  print_lines(proposal.lines(upgrade, request))
  print(report.would_roll_back_line(upgrade))
}

pub fn undo_upgrade(folder: io.Folder, take upgrade: Record, request: RollbackRequest) {
  // **What's to be carried is saved before anything moves,** so that any later run can finish it.
  claim before transfer.roll_back(_, undone, _) {
    undone.carry == (old upgrade).carry
      or any Record.save_carry(written, _) returned _ { written.carry == undone.carry }
  }

  transfer.drop_second_names(folder, upgrade)
  saved = upgrade.carry
  proposal = propose(folder, edit upgrade, request)
  if upgrade.carry != saved { upgrade.save_carry(folder) }
  transfer.roll_back(folder, edit upgrade, proposal.lookback) catch failure {
    reason = match failure {
      transfer.Changed(changed) => report.obstacle_line(:edited(changed.path))
      transfer.Stray(stray) => report.obstacle_line(:stray(stray.path))
      io.Error(e) => e.unquoted()
    }

    fail Stopped { reasons: [reason], is_undone: false }
  }

  warn_about_folders(folder, upgrade.changes.old_folders)
  print_lines(proposal.lines(upgrade, request))
  print(report.rolled_back_line(upgrade))
}
