// Upgrades that merge identical files, where one of those changes before the upgrade has ended.
import io
import sim
import server/scenarios { main_host, read_file, run_command, write_file }
import ./machine { machine_tree }
import ./main

const example = embed "../example/"

// An upgrade of these machines makes fewer file operations than this.
const most_operations = 900

// Kills one upgrade after another, each a little later, until one has saved its record.
fn kill_before_any_file_moves() {
  for operation in 1..most_operations by 3 {
    _ = sim.pause_at_file_operation(
      operation,
      1m,
      () => run_command("upgrade machine releases"),
      process => sim.kill(process),
    )

    if read_file("machine/.relayout/1/gathering.json") is not none { return }
    main_host().run_function(() => io.remove_tree("machine/.relayout"))
  }
}

test "finishing an upgrade doesn't take away a calibration's only copy" with scenarios {
  scenarios.run(main.main, autostart: false, files: example, () => {
    twin = "instrument/calibration/detector.cal"
    write_file("machine/{twin}", "gain=1.0473\n")
    kill_before_any_file_moves()
    if each(true, false) {
      main_host().run_function(() => io.remove_tree("machine/instrument"))
    } else {
      write_file("machine/{twin}", "gain=2\n")
    }

    before = machine_tree()
    result = run_command("upgrade machine releases")
    expect result.exit_code == 1 and result.stderr.ends_with("the upgrade was undone\n")
    expect result.stderr.contains("cal/detector.cal and {twin} ")
    expect machine_tree() == before and before.has("cal/detector.cal: gain=1.0473")
  })
}
