// Rollbacks of an upgrade that came after other upgrades or releases, by the real commands.
import server/scenarios { CommandResult, read_file, run_command, write_file }
import ./machine {
  expect_stray, machine_tree, make_folder, roll_back_as_previewed, succeed, with_machine,
  write_files,
}
import ./release { Release }
import ./samples { move, numbered, retire, split }
import ./stops { kill_anywhere }

fn expect_carry(lines: Str, release: Int = 2) {
  expect roll_back_as_previewed("--carry")
    == CommandResult { stdout: "{lines}Rolled back the upgrade to release {release}.\n" }
}

fn moving_twice(kind: Str) -> List<Release> {
  [
    numbered(0, "cal={kind} config"),
    numbered(1, "calib={kind} config", [move("cal", "calib")]),
    numbered(2, "unit={kind} settings", [move("calib", "unit"), move("config", "settings")]),
  ]
}

test "two carries take a new calibration all the way, if an upgrade only moved a late file"
    with scenarios {
  with_machine(moving_twice("calibration"), "cal/a.cal config/u.ini", () => {
    original = machine_tree()
    succeed("upgrade machine releases")
    write_files("config/late.ini")
    succeed("upgrade machine releases")
    write_files("unit/new.cal")
    expect_carry("")
    expect_carry("calibration     move     unit/new.cal -> cal/new.cal\n")
    expect machine_tree()
      == (original + ["cal/new.cal: unit/new.cal", "config/late.ini: config/late.ini"]).sorted()
  })
}

test "each carry's list names the folder that the measurements go to at that stage" with scenarios {
  with_machine(moving_twice("measurements"), "cal/a.raw config/u.ini", () => {
    succeed("upgrade machine releases --to 1")

    // An upgrade that has been rolled back doesn't count.
    succeed("upgrade machine releases")
    succeed("rollback machine")
    write_files("cal/late.raw")
    succeed("upgrade machine releases")
    write_files("unit/new.raw")
    expect_carry("measurement     move     unit/ -> calib/ (1 file)\n")
    expect_carry("measurement     move     calib/ -> cal/ (1 file)\n", release: 1)
  })
}

// Release 1 splits cal and retires work. Release 2 retires the part, and uses the name work again.
fn with_release_one(scene: fn()) {
  releases = [
    numbered(0, "cal=calibration lamp=calibration work"),
    numbered(1, "cal=calibration cal-uv=calibration lamp=calibration", [
      split("cal", [("*.uv", "cal-uv")]),
      retire("work"),
    ]),
    numbered(2, "unit=calibration work=calibration", [
      move("cal", "unit"),
      retire("cal-uv"),
      move("lamp", "work"),
    ]),
  ]
  with_machine(releases, "cal/a.cal cal-uv/old.uv lamp/l.cal", scene)
}

test "the upgrade after a carry doesn't retire a calibration that's in use" with scenarios {
  with_release_one(() => {
    succeed("upgrade machine releases")
    write_files("work/new.cal unit/new.uv")
    upgraded = machine_tree()
    expect_carry(
      "calibration     move     work/new.cal -> lamp/new.cal\n"
        + "unit/new.uv is newer than the upgrade, and stays there.\n"
    )
    succeed("upgrade machine releases")
    expect machine_tree() == upgraded
  })
}

// Release 1 retires work, and `last` has another folder of that name. The machine stops at each.
fn with_second_work(last: Release, scene: fn()) {
  releases = [
    numbered(0, "cal=calibration work"),
    numbered(1, "cal=calibration", [retire("work")]),
    last,
  ]
  with_machine(releases, "cal/a.cal work/w.mac", () => {
    succeed("upgrade machine releases --from 0 --to 1")
    succeed("upgrade machine releases")
    write_files("work/new.cal")
    scene()
  })
}

test "two rollbacks don't leave a new calibration among an older folder's files" with scenarios {
  with_second_work(numbered(2, "work=calibration", [move("cal", "work")]), () => {
    expect_stray("work/new.cal")
    expect_carry("calibration     move     work/new.cal -> cal/new.cal\n")
    succeed("rollback machine")
    expect read_file("machine/cal/new.cal") == "work/new.cal"
  })
}

test "a new calibration stops any rollback if its folder was started afresh under an old name"
    with scenarios {
  with_second_work(numbered(2, "cal=calibration work=calibration"), () => {
    expect_stray("work/new.cal", each("", "--carry"))
  })
}

test "an older folder of the same name stops a rollback even if no upgrade here has passed it"
    with scenarios {
  with_release_one(() => {
    succeed("upgrade machine releases")
    write_files("work/new.cal")
    expect_stray("work/new.cal")
  })
}

// Release 1 retires work, and the machine is upgraded to that. Release 2 starts work afresh.
fn with_fresh_work(scene: fn()) {
  releases = [
    numbered(0, "work config"),
    numbered(1, "config", [retire("work")]),
    numbered(2, "work=calibration settings", [move("config", "settings")]),
    numbered(3, "work=calibration work/uv=calibration settings"),
  ]
  with_machine(releases, "work/w.mac config/u.ini", () => {
    succeed("upgrade machine releases --from 0 --to 1")
    scene()
  })
}

test "an older folder of the same name stops a rollback if another installer made the new one"
    with scenarios {
  with_fresh_work(() => {
    make_folder("work")
    succeed("upgrade machine releases --from {each(1, 2)}")
    write_files("work/new.cal")
    expect_stray("work/new.cal")
  })
}

test "a stopped upgrade doesn't go on past a new file in a folder with an older one's name"
    with scenarios {
  with_fresh_work(() => {
    kill_anywhere("upgrade machine releases", step: 20)
    if not run_command("status machine releases").stdout.contains("stopped halfway\n") { return }
    write_files("work/late.mac")
    result = run_command("upgrade machine releases")
    expect result.exit_code is 1 | 3 and result.stderr.starts_with("relayout: work/late.mac is new")
  })
}

test "a new file in a folder with an old name only stops the rollback of the upgrade that added it"
    with scenarios {
  with_fresh_work(() => {
    succeed("upgrade machine releases --to 2")
    if each(false, true) { write_files("config/late.ini") }
    succeed("upgrade machine releases")
    path = each("work/new.cal", "work/uv/new.cal")
    write_files(path)
    succeed("rollback machine")
    expect_stray(path)
  })
}

test "a folder that only gets its own name back isn't a different one" with scenarios {
  releases = [
    numbered(0, "cal=calibration"),
    numbered(1, "unit=calibration", [move("cal", "unit")]),
    numbered(2, "cal=calibration", [move("unit", "cal")]),
  ]
  with_machine(releases, "cal/a.cal", () => {
    succeed("upgrade machine releases --from 0 --to 1")
    succeed("upgrade machine releases")
    write_files("cal/new.cal")
    for _ in 0..2 { succeed("rollback machine") }
    expect machine_tree() == ["cal/", "cal/a.cal: cal/a.cal", "cal/new.cal: cal/new.cal"]
  })
}

test "an earlier record that's damaged only stops a carry" with scenarios {
  with_fresh_work(() => {
    succeed("upgrade machine releases")
    write_file("machine/.relayout/1/done.json", "\{")
    result = roll_back_as_previewed("--carry")
    expect result.exit_code == 2 and result.stderr.contains(".relayout/1/done.json is damaged")
    succeed("rollback machine")
  })
}

test "a damaged earlier record is reported before an older version's own" with scenarios {
  with_machine([], "unit/a.cal", () => {
    write_file("machine/.relayout/1/done.json", "\{")
    write_file(
      "machine/.relayout/2/done.json",
      `{"release": "3", "items": [{"before": "cal/a.cal", "after": "unit/a.cal"}, `
        + `{"before": "cal/b.cal", "after": "unit/b.cal"}], "old_folders": [], "new_folders": []}`,
    )
    result = roll_back_as_previewed("--carry")
    expect result.exit_code == 2 and result.stdout == ""
    expect result.stderr.contains(".relayout/1/done.json is damaged")
    expect roll_back_as_previewed() == CommandResult {
      stdout: "cal/b.cal can't be put back, since it has been deleted.\n"
        + "Rolled back the upgrade to release 3.\n",
    }
  })
}
