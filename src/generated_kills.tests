// Upgrades and rollbacks of generated machines that are killed several times in a row.
import random
import server/scenarios { run_command }
import ./cases { with_case }
import ./machine { expect_recovery_to, expect_somewhere }
import ./stops { kill_at }

// An upgrade or a rollback of a generated folder makes about this many file operations.
const typical_operations = 500

type Command = upgrade | rollback
type Commands = List<Command> where it.size <= 4

test "however many runs are killed, the next one finishes or undoes the upgrade" (
  seed: u64,
  killed: Commands,
  goes_forward: Bool,
) with scenarios {
  with_case(seed, case => {
    // Only a folder that needs no --from can be sent back and forth by the same two commands.
    planned = run_command("preview machine releases").stdout
    if case.has_lookalike() or not planned.starts_with("Layout: release 0") { return }

    var rng = random.new(seed)
    for command in [Command.upgrade] + killed {
      arguments = if command is :upgrade { "upgrade machine releases" } else { "rollback machine" }
      kill_at(1 + rng.below(typical_operations), arguments)
      expect_somewhere(case.original.files.values())
    }

    expect_recovery_to(if goes_forward { case.after } else { case.before }, goes_forward)
  })
}
