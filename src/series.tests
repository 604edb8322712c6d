// Rollbacks of an upgrade that came after other upgrades or releases, by the real commands.
import server/scenarios { CommandResult, read_file, write_file }
import ./machine { machine_tree, roll_back_as_previewed, succeed, write_releases }
import ./main
import ./release { Release }
import ./samples { move, numbered, retire, split }

// Each file holds the path that it was saved at.
fn save(listing: Str) {
  for path in listing.words() { write_file("machine/{path}", path) }
}

fn with_machine(releases: [Release], listing: Str, scene: fn()) {
  scenarios.run(main.main, autostart: false, () => {
    write_releases(releases)
    save(listing)
    scene()
  })
}

fn expect_carry(lines: Str, release: Int = 2) {
  expect roll_back_as_previewed("--carry")
    == CommandResult { stdout: "{lines}Rolled back the upgrade to release {release}.\n" }
}

fn moving_twice(kind: Str) -> List<Release> {
  [
    numbered(0, "cal={kind} config"),
    numbered(1, "calib={kind} config", [move("cal", "calib")]),
    numbered(2, "unit={kind} settings", [move("calib", "unit"), move("config", "settings")]),
  ]
}

test "two carries take a new calibration all the way, if an upgrade only moved a late file"
    with scenarios {
  with_machine(moving_twice("calibration"), "cal/a.cal config/u.ini", () => {
    original = machine_tree()
    succeed("upgrade machine releases")
    save("config/late.ini")
    succeed("upgrade machine releases")
    save("unit/new.cal")
    expect_carry("")
    expect_carry("calibration     move     unit/new.cal -> cal/new.cal\n")
    expect machine_tree()
      == (original + ["cal/new.cal: unit/new.cal", "config/late.ini: config/late.ini"]).sorted()
  })
}

test "the list names the folder that measurements then go to" with scenarios {
  with_machine(moving_twice("measurements"), "cal/a.raw config/u.ini", () => {
    succeed("upgrade machine releases --to 1")

    // An upgrade that has been rolled back doesn't count.
    succeed("upgrade machine releases")
    succeed("rollback machine")
    save("cal/late.raw")
    succeed("upgrade machine releases")
    save("unit/new.raw")
    expect_carry("measurement     move     unit/ -> calib/ (1 file)\n")
    expect_carry("measurement     move     calib/ -> cal/ (1 file)\n", release: 1)
  })
}

// Release 1 splits cal and retires work. Release 2 retires the part, and uses the name work again.
fn with_release_one(scene: fn()) {
  releases = [
    numbered(0, "cal=calibration lamp=calibration work"),
    numbered(1, "cal=calibration cal-uv=calibration lamp=calibration", [
      split("cal", [("*.uv", "cal-uv")]),
      retire("work"),
    ]),
    numbered(2, "unit=calibration work=calibration", [
      move("cal", "unit"),
      retire("cal-uv"),
      move("lamp", "work"),
    ]),
  ]
  with_machine(releases, "cal/a.cal cal-uv/old.uv lamp/l.cal", scene)
}

test "the upgrade after a carry doesn't retire a calibration that's in use" with scenarios {
  with_release_one(() => {
    succeed("upgrade machine releases")
    save("work/new.cal unit/new.uv")
    upgraded = machine_tree()
    expect_carry(
      "calibration     move     work/new.cal -> lamp/new.cal\n"
        + "unit/new.uv is newer than the upgrade, and stays there.\n"
    )
    succeed("upgrade machine releases")
    expect machine_tree() == upgraded
  })
}

fn expect_stray(path: Str, options: Str = "") {
  before = machine_tree()
  expect roll_back_as_previewed(options) == CommandResult {
    exit_code: 1,
    stderr: "relayout: {path} is new, and its folder's name has another meaning in each layout: "
      + "move it out of there\n",
  }

  expect machine_tree() == before
}

// Release 1 retires work, and `last` has another folder of that name. The machine stops at each.
fn with_second_work(last: Release, scene: fn()) {
  releases = [
    numbered(0, "cal=calibration work"),
    numbered(1, "cal=calibration", [retire("work")]),
    last,
  ]
  with_machine(releases, "cal/a.cal work/w.mac", () => {
    succeed("upgrade machine releases --from 0 --to 1")
    succeed("upgrade machine releases")
    save("work/new.cal")
    scene()
  })
}

test "two rollbacks don't leave a new calibration among an older folder's files" with scenarios {
  with_second_work(numbered(2, "work=calibration", [move("cal", "work")]), () => {
    expect_stray("work/new.cal")
    expect_carry("calibration     move     work/new.cal -> cal/new.cal\n")
    succeed("rollback machine")
    expect read_file("machine/cal/new.cal") == "work/new.cal"
  })
}

test "nor do two carries, if that folder was started afresh" with scenarios {
  with_second_work(numbered(2, "cal=calibration work=calibration"), () => {
    expect_stray("work/new.cal", each("", "--carry"))
  })
}

test "the older folder counts even if no upgrade here has passed it" with scenarios {
  with_release_one(() => {
    succeed("upgrade machine releases")
    save("work/new.cal")
    expect_stray("work/new.cal")
  })
}
