// Upgrades and rollbacks where a split leaves some of cal's files, and those of ir may join them.
import file_details
import server/scenarios {
  CommandResult, main_host, read_file, remove_file, run_command, write_file,
}
import ./machine { expect_stray, machine_tree, owner_and_mode, stray_line, succeed, with_machine }
import ./release { Release }
import ./samples { move, numbered, split }
import ./stops { kill_anywhere }

const lamps = "cal=calibration uv=calibration cfg"

fn at_once() -> List<Release> {
  [numbered(1, lamps, [split("cal", [("*.cal", "uv")]), move("ir", "cal")], "cfg/u.ini=v1")]
}

fn only_split() -> Release {
  numbered(1, "{lamps} ir=calibration", [split("cal", [("*.cal", "uv")])], "cfg/u.ini=v1")
}

fn in_turn() -> List<Release> {
  [only_split(), numbered(2, lamps, [move("ir", "cal")], "cfg/u.ini=v2")]
}

fn with_lamps(later: [Release], scene: fn()) {
  first = numbered(0, "cal=calibration ir=calibration cfg", factory: "cfg/u.ini=v0")
  with_machine([first] + later, scene: () => {
    write_file("machine/cfg/u.ini", "v0")
    write_file("machine/cal/lamp.cal", "uv")
    write_file("machine/cal/notes.txt", "n")
    write_file("machine/ir/lamp.cal", "ir")
    scene()
  })
}

fn expect_to_stop_a_rollback(path: Str) {
  write_file("machine/{path}", "ir again")
  expect_stray(path)
  remove_file("machine/{path}")
  succeed("rollback machine")
}

test "a rollback doesn't leave a new infrared calibration among the ultraviolet ones"
    with scenarios {
  with_lamps(at_once(), () => {
    original = machine_tree()
    plan = """
      Layout: release 0
      Plan: go straight to release 1, with the changes of 1 (1 folder to make, 1 to remove)

      calibration     move     cal/lamp.cal -> uv/lamp.cal
      calibration     keep     cal/notes.txt
      calibration     move     ir/lamp.cal -> cal/lamp.cal
      default         replace  cfg/u.ini
      Upgraded to release 1. The rollback record is in .relayout/1.

      """
    expect run_command("upgrade machine releases --from 0") == CommandResult { stdout: plan }
    expect_to_stop_a_rollback(each("cal/new.cal", "cal/new.txt"))
    expect machine_tree() == original
  })
}

test "a new file stops a rollback if its folder was split and filled by different releases"
    with scenarios {
  with_lamps(in_turn(), () => {
    write_file("machine/ir/2026/lamp.cal", "old ir")
    if each(false, true) { succeed("upgrade machine releases --to 1") }
    succeed("upgrade machine releases")
    expect_to_stop_a_rollback(each("cal/new.cal", "cal/2026/new.cal"))
  })
}

test "a stopped upgrade doesn't go on past a new file in a mixed folder" with scenarios {
  set_time_limit(120s)
  with_lamps(at_once(), () => {
    kill_anywhere("upgrade machine releases --from 0", step: 10)
    status = run_command("status machine releases")
    if not status.stdout.starts_with("Layout: the upgrade to") { return }

    write_file("machine/cal/new.cal", "ir again")
    result = run_command("upgrade machine releases")
    expect result.exit_code is 1 | 3 and result.stderr.starts_with(stray_line("cal/new.cal"))
    expect read_file("machine/cal/new.cal") == "ir again"
  })
}

test "a new file in a folder that's only split doesn't stop a rollback" with scenarios {
  with_lamps([only_split()], () => {
    succeed("upgrade machine releases")
    write_file("machine/cal/{each("more.txt", "more.cal")}", "m")
    expect run_command("rollback machine")
      == CommandResult { stdout: "Rolled back the upgrade to release 1.\n" }
  })
}

test "a folder that keeps some of its files keeps its owner and permissions" with scenarios {
  with_lamps(at_once(), () => {
    main_host().run_function(() => {
      file_details.chmod("machine/cal", 0o700)
      file_details.chown("machine/cal", 1000, 1000)
    })

    succeed("upgrade machine releases --from 0")
    expect owner_and_mode("machine/cal") == (1000, 0o700)
  })
}
