// Stops a command on the simulated machine just before one of its file operations, to kill it or to
// change files under it.
import io
import sim
import server/scenarios { CommandResult, main_host, run_command }

// Each command that's stopped all along its way makes fewer file operations than this.
const most_operations = 900

// Also returns what `act` did, unless the command had ended by then. `act` is given the process.
fn stop_at(
  operation: Int,
  command: Str,
  act: concurrent fn(Int) -> Bool,
) -> (CommandResult, Bool?) {
  sim.pause_at_file_operation(operation, 1m, () => run_command(command), act)
}

fn kill(process: Int) -> Bool {
  sim.kill(process)
  true
}

// Runs the test once for every `step`th file operation. Also returns whether `meddle` was called,
// and says that it changed something.
pub fn meddle_with(
  command: Str,
  step: Int,
  meddle: concurrent fn(Int) -> Bool,
) -> (CommandResult, Bool) {
  last = most_operations / step
  number = each(1..=last)
  (result, meddled) = stop_at(number * step, command, meddle)
  if number == last { expect meddled is none }
  (result, meddled else false)
}

// Runs the test once for every `step`th file operation. The last runs come too late to kill.
pub fn kill_anywhere(command: Str, step: Int) { _ = meddle_with(command, step, kill) }

pub fn kill_at(operation: Int, command: Str) { _ = stop_at(operation, command, kill) }

// Kills one upgrade after another, each `step` file operations later, until one has got far enough.
pub fn kill_upgrade_when(step: Int, is_far_enough: fn() -> Bool) {
  for operation in 1..most_operations by step {
    kill_at(operation, "upgrade machine releases")
    if is_far_enough() { return }
    main_host().run_function(() => io.remove_tree("machine/.relayout"))
  }

  panic("no upgrade got far enough")
}
