// The factory's version is put beside a customer's file, by the real commands.
import server/scenarios { CommandResult, read_file, run_command, write_file }
import ./access { Access }
import ./machine {
  access_at, machine_tree, make_folder, make_link, roll_back_as_previewed, set_access, succeed,
  with_example, with_machine,
}
import ./samples { as_first, numbered }

// The lab has edited nearly every default, and has a method by a name that release 3.0 takes.
fn with_many_edits(scene: fn()) {
  with_example(() => {
    write_file("machine/macros/purge.mac", "purge 20\n")
    write_file("machine/config/unit.ini", "baud=9600\nport=2\n")
    write_file("machine/methods/blank.gc", "oven=35\n")
    write_file("machine/methods/sugars.lc", "flow=0.5\n")
    scene()
  })
}

fn copies() -> List<Text> { machine_tree().filter(entry => entry.contains(".factory")) }

test "each edit gets a copy, whether it moves or stays" with scenarios {
  with_many_edits(() => {
    plan = """
      Layout: release 1.0
      Plan: go straight to release 2.0, with the changes of 2.0 (7 folders to make, 4 to remove)

      calibration     move     cal/detector.cal -> instrument/calibration/detector.cal
      measurement     move     data/ -> results/ (2 files)
      default         add      config/unit.ini.factory
      default         add      macros/purge.mac.factory
      default         add      methods/gc/blank.gc.factory
      default         add      methods/lc/caffeine.lc.factory
      default         replace  methods/solvents.gc -> methods/gc/solvents.gc
      edited method   move     methods/blank.gc -> methods/gc/blank.gc (instead of 2.0's version)
      edited method   move     methods/caffeine.lc -> methods/lc/caffeine.lc (instead of 2.0's version)
      edited default  keep     config/unit.ini (instead of 2.0's version)
      edited default  keep     macros/purge.mac (instead of 2.0's version)
      own method      move     methods/kirsch.gc -> methods/gc/kirsch.gc
      own method      move     methods/sugars.lc -> methods/lc/sugars.lc
      own file        keep     macros/night.mac

      """
    expect run_command("preview machine releases --to 2.0") == CommandResult { stdout: plan }
  })
}

test "an own file gets a copy but a retired one doesn't, and a rollback takes the copies out"
    with scenarios {
  with_many_edits(() => {
    original = machine_tree()
    plan = """
      Layout: release 1.0
      Plan: go straight to release 3.0, with the changes of 2.0, 3.0 (12 folders to make, 6 to remove)

      calibration     move     cal/detector.cal -> instrument/calibration/detector.cal
      measurement     move     data/ -> results/ (2 files)
      default         add      instrument/settings/unit.ini.factory
      default         add      methods/gc/blank.gc.factory
      default         add      methods/lc/caffeine.lc.factory
      default         add      methods/lc/sugars.lc.factory
      default         replace  methods/solvents.gc -> methods/gc/solvents.gc
      edited method   move     methods/blank.gc -> methods/gc/blank.gc (instead of 3.0's version)
      edited method   move     methods/caffeine.lc -> methods/lc/caffeine.lc (instead of 3.0's version)
      edited default  move     config/unit.ini -> instrument/settings/unit.ini (instead of 3.0's version)
      edited default  retire   macros/purge.mac -> retired/3.0/macros/purge.mac
      own method      move     methods/kirsch.gc -> methods/gc/kirsch.gc
      own method      move     methods/sugars.lc -> methods/lc/sugars.lc (instead of 3.0's version)
      own file        retire   macros/night.mac -> retired/3.0/macros/night.mac

      """
    expect run_command("upgrade machine releases") == CommandResult {
      stdout: plan + "Upgraded to release 3.0. The rollback record is in .relayout/1.\n",
    }

    expect copies() == [
      "instrument/settings/unit.ini.factory: baud=115200",
      "methods/gc/blank.gc.factory: oven=40",
      "methods/lc/caffeine.lc.factory: flow=1.2",
      "methods/lc/sugars.lc.factory: flow=0.6",
    ]
    expect roll_back_as_previewed()
      == CommandResult { stdout: "Rolled back the upgrade to release 3.0.\n" }
    expect machine_tree() == original
    expect run_command("preview machine releases") == CommandResult { stdout: plan }
  })
}

test "the next upgrade replaces or removes the copies, and so gives the same tree" with scenarios {
  with_many_edits(() => {
    succeed("upgrade machine releases")
    direct = machine_tree()
    succeed("rollback machine")

    if each(false, true) { succeed("upgrade machine releases --to 1.0") }
    succeed("upgrade machine releases --to 2.0")
    in_between = machine_tree()
    rows = run_command("upgrade machine releases").stdout.lines().map(line => Text(line))
    expect rows.filter(row => row.contains(".factory")) == [
      "default         replace  config/unit.ini.factory -> instrument/settings/unit.ini.factory",
      "default         remove   macros/purge.mac.factory",
      "default         keep     methods/gc/blank.gc.factory",
      "default         keep     methods/lc/caffeine.lc.factory",
      "default         add      methods/lc/sugars.lc.factory",
    ]
    expect machine_tree() == direct
    succeed("rollback machine")
    expect machine_tree() == in_between
  })
}

test "an upgrade keeps a copy that has been edited, as the customer's own" with scenarios {
  with_many_edits(() => {
    succeed("upgrade machine releases --to 2.0")
    for path in ["config/unit.ini", "macros/purge.mac"] {
      write_file("machine/{path}.factory", "notes")
    }

    expect run_command("upgrade machine releases").stdout.contains(
      "own file        move     config/unit.ini.factory -> instrument/settings/unit.ini.factory\n"
    )
    expect read_file("machine/instrument/settings/unit.ini.factory") == "notes"
    expect read_file("machine/retired/3.0/macros/purge.mac.factory") == "notes"
  })
}

test "a copy goes once the edit has been given up" with scenarios {
  with_many_edits(() => {
    succeed("upgrade machine releases")
    write_file("machine/methods/gc/blank.gc", "oven=40\n")
    expect run_command("upgrade machine releases").stdout
      .contains("default         remove   methods/gc/blank.gc.factory\n")
  })
}

test "a link to a copy is only said to break if no copy takes its place" with scenarios {
  with_many_edits(() => {
    succeed("upgrade machine releases --to 2.0")
    make_link("config/compare", "unit.ini.factory")
    make_link("macros/compare", "purge.mac.factory")
    expect run_command("upgrade machine releases").stdout.starts_with(
      "Layout: release 2.0\n"
        + "Check: macros/compare is a link to purge.mac.factory, and the upgrade will break it\n"
        + "Plan: "
    )
  })
}

// Releases 1 and 2 each have their own version of four settings, and release 2 also has the `extra`
// files and `folders`. The machine has a calibration, and the files in `listing`.
fn with_settings(listing: Str, extra: Str = "", folders: Str = "", scene: fn()) {
  first = as_first(
    numbered(1, "cal=calibration cfg", [], "cfg/a.ini=a1 cfg/b.ini=b1 cfg/c.ini=c1 cfg/v.ini=v1")
  )
  factory = "cfg/a.ini=a2 cfg/b.ini=b2 cfg/c.ini=c2 cfg/v.ini=v2 {extra}"
  releases = [first, numbered(2, "cal=calibration cfg {folders}", [], factory)]
  with_machine(releases, scene: () => {
    write_file("machine/cal/lamp.cal", "lamp")
    for word in listing.words() {
      (path, contents) = word.cut('=')
      write_file("machine/cfg/{path}", contents else panic("a file needs contents"))
    }

    scene()
  })
}

test "a folder at the target gets a copy that it lacks, which a rollback won't take once edited"
    with scenarios {
  with_settings("a.ini=a9 b.ini=b2 c.ini=c2 v.ini=v2", () => {
    expect run_command("upgrade machine releases").stdout == """
      Layout: release 2
      Plan: complete release 2 (0 folders to make, 0 to remove)

      calibration     keep     cal/lamp.cal
      default         add      cfg/a.ini.factory
      default         keep     cfg/b.ini
      default         keep     cfg/c.ini
      default         keep     cfg/v.ini
      edited default  keep     cfg/a.ini (instead of 2's version)
      Upgraded to release 2. The rollback record is in .relayout/1.

      """
    write_file("machine/cfg/a.ini.factory", "a2; ask service")
    expect roll_back_as_previewed() == CommandResult {
      exit_code: 1,
      stderr: "relayout: cfg/a.ini.factory has been edited since the upgrade installed it: "
        + "rename it\n",
    }

    expect roll_back_as_previewed("--carry") == CommandResult {
      stdout: "edited default  retire   cfg/a.ini.factory -> retired/rollback-1/cfg/a.ini.factory\n"
        + "Rolled back the upgrade to release 2.\n",
    }

    expect copies() == ["retired/rollback-1/cfg/a.ini.factory: a2; ask service"]
  })
}

test "the customer's file or folder under a copy's name stays" with scenarios {
  listing = "a.ini=a9 a.ini.factory=call b.ini=b9 b.ini.factory/notes.txt=notes c.ini=c9 v.ini=v1"
  with_settings(listing, () => {
    expect run_command("upgrade machine releases").stdout == """
      Layout: release 1
      Plan: go straight to release 2, with the changes of 2 (0 folders to make, 0 to remove)

      calibration     keep     cal/lamp.cal
      default         add      cfg/c.ini.factory
      default         replace  cfg/v.ini
      edited default  keep     cfg/a.ini (instead of 2's version)
      edited default  keep     cfg/b.ini (instead of 2's version)
      edited default  keep     cfg/c.ini (instead of 2's version)
      own file        keep     cfg/a.ini.factory
      own file        keep     cfg/b.ini.factory/notes.txt
      Upgraded to release 2. The rollback record is in .relayout/1.

      """
    expect copies() == [
      "cfg/a.ini.factory: call",
      "cfg/b.ini.factory/",
      "cfg/b.ini.factory/notes.txt: notes",
      "cfg/c.ini.factory: c2",
    ]
  })
}

test "a link or an empty folder under a copy's name stays, and a link for a default gets a copy"
    with scenarios {
  with_settings("a.ini=a9 b.ini=b9 v.ini=v1", () => {
    make_link("cfg/a.ini.factory", "missing")
    make_folder("cfg/b.ini.factory")
    make_link("cfg/c.ini", "a.ini")
    succeed("upgrade machine releases")
    expect copies() == ["cfg/a.ini.factory (link)", "cfg/b.ini.factory/", "cfg/c.ini.factory: c2"]
  })
}

test "the release's own file or folder under a copy's name stays" with scenarios {
  extra = "cfg/a.ini.factory=shipped cfg/b.ini.factory/x=inside"
  with_settings("a.ini=a9 b.ini=b9 c.ini=c9 v.ini=v1", extra, "cfg/c.ini.factory", () => {
    succeed("upgrade machine releases")
    expect copies() == [
      "cfg/a.ini.factory: shipped",
      "cfg/b.ini.factory/",
      "cfg/b.ini.factory/x: inside",
      "cfg/c.ini.factory/",
    ]
  })
}

test "an edit of a release's own .factory file is kept, even if it equals the original"
    with scenarios {
  with_settings("a.ini=a9 a.ini.factory=a2 v.ini=v1", "cfg/a.ini.factory=shipped", scene: () => {
    succeed("upgrade machine releases")
    expect copies() == ["cfg/a.ini.factory.factory: shipped", "cfg/a.ini.factory: a2"]
  })
}

test "there's no copy if its name would be too long for a disk" with scenarios {
  (fitting, too_long) = ("x".repeat(247), "y".repeat(248))
  listing = "{fitting}=mine {too_long}=mine v.ini=v1"
  with_settings(listing, "cfg/{fitting}=x2 cfg/{too_long}=y2", scene: () => {
    succeed("upgrade machine releases")
    expect copies() == ["cfg/{fitting}.factory: x2"]
    succeed("rollback machine")
  })
}

test "a copy has its folder's owner and permissions, and is a program if the factory's file is"
    with scenarios {
  with_settings("a.ini=a9 b.ini=b9 v.ini=v1", () => {
    set_access("machine/cfg", Access { mode: 0o770, user: 1000, group: 50 })
    set_access("machine/cfg/a.ini", Access { mode: 0o700, user: 7, group: 7 })
    set_access("releases/2/files/cfg/b.ini", Access { mode: 0o755, user: 0, group: 0 })
    succeed("upgrade machine releases")
    expect access_at("machine/cfg/a.ini.factory") == Access { mode: 0o660, user: 1000, group: 50 }
    expect access_at("machine/cfg/b.ini.factory") == Access { mode: 0o770, user: 1000, group: 50 }
  })
}

test "a damaged factory file isn't copied" with scenarios {
  with_settings("a.ini=a9 v.ini=v1", () => {
    write_file("releases/2/files/cfg/a.ini", "a")
    expect run_command("{each("preview", "upgrade")} machine releases") == CommandResult {
      exit_code: 2,
      stderr: "relayout: the releases can't be used: 2/files/cfg/a.ini doesn't match its checksum\n",
    }

    expect read_file("machine/cfg/a.ini.factory") is none
  })
}
