// These tests run the real main on a simulated machine, which starts with a copy of example/.
import file_details
import io
import server/scenarios {
  CommandResult, check_concurrent, main_host, read_file, remove_file, run_command, write_file,
}
import ./access { Access }
import ./machine {
  access_at, expect_recovery_to, expect_somewhere, link_elsewhere, machine_tree, make_link,
  owner_and_mode, roll_back_as_previewed, set_access, succeed, with_example, with_machine,
}
import ./record
import ./samples { as_first, move, numbered }
import ./stops { kill_upgrade_when, meddle_with }

test "the releases command lists the releases in order" with scenarios {
  with_example(() => {
    listing = """
      1.0: 0 changes, 5 factory files
      2.0: 3 changes, 5 factory files
      3.0: 2 changes, 5 factory files

      """
    expect run_command("releases releases") == CommandResult { stdout: listing }
  })
}

test "a mistake in a release names its file" with scenarios {
  with_example(() => {
    write_file("releases/2.0/factory.sha256", "oops\n")
    expect run_command("releases releases") == CommandResult {
      exit_code: 2,
      stderr: "relayout: the releases can't be used: 2.0/factory.sha256, line 1: "
        + "expected a checksum, two spaces and a path\n",
    }
  })
}

test "a factory file that's where its release has a folder is the maker's mistake" with scenarios {
  (folders, factory, path) =
    each(("cfg cfg/x", "cfg/u.ini=v1 cfg/x=f", "cfg/x"), ("cfg tools/extra", "tools=f", "tools"))
  releases = [numbered(0, "cfg", factory: "cfg/u.ini=v0"), numbered(1, folders, [], factory)]
  with_machine(releases, scene: () => {
    write_file("machine/cfg/u.ini", "v0")
    command = each("releases releases", "preview machine releases", "upgrade machine releases")
    expect run_command(command) == CommandResult {
      exit_code: 2,
      stderr: "relayout: the releases can't be used: release 1: the factory file {path} would also "
        + "have to be a folder\n",
    }
  })
}

test "a folder of releases that isn't there is reported" with scenarios {
  with_example(() => {
    expect run_command("releases usb")
      == CommandResult { exit_code: 2, stderr: "relayout: usb: no such file or folder\n" }
  })
}

test "status names the layout" with scenarios {
  with_example(() => {
    expect run_command("status machine releases")
      == CommandResult { stdout: "Layout: release 1.0\nNewest release: 3.0\n" }

    write_file("machine/results/run-003/trace.raw", "moved by an installer that then stopped")
    expect run_command("status machine releases").stdout
      == "Layout: halfway between releases 1.0 and 2.0\nNewest release: 3.0\n"
  })
}

test "a release that isn't upgraded to only needs the list of its files" with scenarios {
  releases = [
    as_first(numbered(1, "cal=calibration cfg", [], "cfg/u.ini=v1")),
    numbered(2, "unit=calibration cfg", [move("cal", "unit")], "cfg/u.ini=v2 cfg/w.ini=w2"),
  ]
  with_machine(releases, scene: () => {
    main_host().run_function(() => io.remove_tree("releases/1/files"))
    expect run_command("releases releases") == CommandResult {
      stdout: "1: 0 changes, 1 factory file (only listed)\n2: 1 change, 2 factory files\n",
    }

    write_file("machine/cfg/u.ini", "v1")
    write_file("machine/cal/a.cal", "a")
    write_file("machine/unit/b.cal", "b")
    expect run_command("status machine releases")
      == CommandResult { stdout: "Layout: halfway between releases 1 and 2\nNewest release: 2\n" }
  })
}

test "a swap that an installer left undone is taken as finished, with a Check: line"
    with scenarios {
  swap = [move("a", "b"), move("b", "a")]
  releases = [
    as_first(numbered(1, "a=calibration b=measurements cfg", [], "cfg/u.ini=v1")),
    numbered(2, "b=calibration a=measurements cfg", swap, "cfg/u.ini=v2"),
  ]
  with_machine(releases, scene: () => {
    write_file("machine/cfg/u.ini", "v2")
    write_file("machine/a/x.cal", "c")
    write_file("machine/b/m.dat", "m")
    stdout = """
      Layout: release 2
      Check: if an installer stopped halfway, that may be wrong for 2 files: a/x.cal could be from release 1 or 2
      Nothing to do for release 2.

      """
    expect run_command("upgrade machine releases") == CommandResult { stdout }
  })
}

test "status refuses some other folder" with scenarios {
  with_example(() => {
    write_file("photos/cat.png", "")
    result = run_command("status photos releases")
    expect result.exit_code == 1 and result.stderr.contains("none of the folders")
    expect result.stderr.ends_with("give it to preview or upgrade with --from\n")
  })
}

const example_plan = """
  Layout: release 1.0
  Plan: go straight to release 3.0, with the changes of 2.0, 3.0 (12 folders to make, 6 to remove)

  calibration     move     cal/detector.cal -> instrument/calibration/detector.cal
  measurement     move     data/ -> results/ (2 files)
  default         replace  config/unit.ini -> instrument/settings/unit.ini
  default         remove   macros/purge.mac
  default         move     methods/blank.gc -> methods/gc/blank.gc
  default         add      methods/lc/caffeine.lc.factory
  default         add      methods/lc/sugars.lc
  default         replace  methods/solvents.gc -> methods/gc/solvents.gc
  edited method   move     methods/caffeine.lc -> methods/lc/caffeine.lc (instead of 3.0's version)
  own method      move     methods/kirsch.gc -> methods/gc/kirsch.gc
  own file        retire   macros/night.mac -> retired/3.0/macros/night.mac

  """

test "preview says what happens to each file" with scenarios {
  with_example(() => {
    expect run_command("preview machine releases") == CommandResult { stdout: example_plan }
    expect run_command("preview machine releases --all --to 2.0").stdout
      .contains("measurement     move     data/run-002/trace.raw -> results/run-002/trace.raw\n")
    expect run_command("preview machine releases --to 1.0").stdout
      .contains("default         add      methods/caffeine.lc.factory\n")

    write_file("machine/methods/caffeine.lc.factory", "flow=1.0\n")
    expect run_command("preview machine releases --to 1.0").stdout
      == "Layout: release 1.0\nNothing to do for release 1.0.\n"
  })
}

test "a copy that an installer left behind is merged, unless it differs" with scenarios {
  with_example(() => {
    write_file("machine/instrument/calibration/detector.cal", "gain=1.0473\n")
    expect run_command("preview machine releases").stdout
      .contains("calibration     merge    cal/detector.cal -> ")

    write_file("machine/instrument/calibration/detector.cal", "gain=1.")
    expect run_command("preview machine releases") == CommandResult {
      exit_code: 1,
      stderr: "relayout: cal/detector.cal and instrument/calibration/detector.cal differ, and both "
        + "belong at instrument/calibration/detector.cal: rename one of them\n",
    }
  })
}

test "the target has to be a release, and not an earlier one" with scenarios {
  with_example(() => {
    expect run_command("preview machine releases --to 9")
      == CommandResult { exit_code: 2, stderr: "relayout: there's no release 9\n" }
    expect run_command("preview machine releases --from 2.0 --to 1.0") == CommandResult {
      exit_code: 1,
      stderr: "relayout: this folder has files of release 2.0, so it's past 1.0\n",
    }
  })
}

const from_advice = "relayout: if you know which release's layout this is, give it to preview or upgrade with --from\n"

test "a folder that only seems to be past the target is refused with advice" with scenarios {
  with_example(() => {
    write_file("machine/reports/q.pdf", "the lab's own")
    expect run_command("{each("preview", "upgrade")} machine releases --to 2.0") == CommandResult {
      exit_code: 1,
      stderr: "relayout: this folder has files of release 3.0, so it's past 2.0\n{from_advice}",
    }

    succeed("upgrade machine releases --to 2.0 --from 1.0")
  })
}

test "--from is advised just if it was left out, and could get the folder to the target"
    with scenarios {
  with_example(() => {
    names = ["1.0", "2.0", "3.0"]
    for name in names[..each(0..=3)] { succeed("upgrade machine releases --to {name}") }
    if each(false, true) { _ = run_command("rollback machine") }
    write_file("machine/{each("reports", "results")}/mine", "the lab's own")
    (command, from) = ("preview machine releases --to {each("1.0", "2.0")}", each("", "--from 3.0"))
    result = run_command("{command} {from}")
    if result.exit_code == 0 { return }
    could_help =
      from == "" and names.any(name => run_command("{command} --from {name}").exit_code == 0)
    expect result.exit_code == 1 and result.stderr.ends_with(from_advice) == could_help
  })
}

const upgraded_tree: List<Text> = [
  "instrument/",
  "instrument/calibration/",
  "instrument/calibration/detector.cal: gain=1.0473",
  "instrument/settings/",
  "instrument/settings/unit.ini: baud=115200",
  "methods/",
  "methods/gc/",
  "methods/gc/blank.gc: oven=40",
  "methods/gc/kirsch.gc: oven=78",
  "methods/gc/solvents.gc: oven=65",
  "methods/lc/",
  "methods/lc/caffeine.lc.factory: flow=1.2",
  "methods/lc/caffeine.lc: flow=0.9",
  "methods/lc/sugars.lc: flow=0.6",
  "reports/",
  "results/",
  "results/run-001/",
  "results/run-001/trace.raw: 3 9 41 12",
  "results/run-002/",
  "results/run-002/trace.raw: 2 8 57 10",
  "retired/",
  "retired/3.0/",
  "retired/3.0/macros/",
  "retired/3.0/macros/night.mac: lamp off",
]

test "upgrade does what the preview says" with scenarios {
  with_example(() => {
    last_line = "Upgraded to release 3.0. The rollback record is in .relayout/1.\n"
    expect run_command("upgrade machine releases")
      == CommandResult { stdout: example_plan + last_line }
    expect machine_tree() == upgraded_tree
    expect run_command("upgrade machine releases")
      == CommandResult { stdout: "Layout: release 3.0\nNothing to do for release 3.0.\n" }
  })
}

test "the record has the releases up to the target, the oldest layout and all that stayed"
    with scenarios {
  with_example(() => {
    write_file("machine/results/run-003/trace.raw", "moved by an installer that then stopped")
    succeed("upgrade machine releases --to 2.0")
    latest = main_host().run_function(() => record.latest(io.Folder.open_to_read("machine")))
    origin = latest?.changes.origin else panic("the upgrade has a record")
    expect origin.releases.map(release => release.layout.release) == ["1.0", "2.0"]
    expect origin.start == 0
    expect origin.kept == [
      "macros/night.mac",
      "results/run-003/trace.raw",
      "config/",
      "macros/",
      "methods/",
      "results/",
      "results/run-003/",
    ]
  })
}

test "upgrading a release at a time gives the same tree as going straight there" with scenarios {
  with_example(() => {
    succeed("upgrade machine releases --to 2.0")
    succeed("upgrade machine releases")
    expect machine_tree() == upgraded_tree
  })
}

// What release 2.0's own installer would do, in order.
const installer_steps: List<(Text, Text, Text)> = [
  ("cal/detector.cal", "instrument/calibration/detector.cal", "gain=1.0473\n"),
  ("data/run-001/trace.raw", "results/run-001/trace.raw", "3 9 41 12\n"),
  ("methods/caffeine.lc", "methods/lc/caffeine.lc", "flow=0.9\n"),
  ("methods/solvents.gc", "methods/gc/solvents.gc", "oven=60\n"),
  ("config/unit.ini", "config/unit.ini", "baud=19200\n"),
]

test "upgrading after another installer stopped halfway gives the usual tree" with scenarios {
  with_example(() => {
    done = each(1..=installer_steps.size)
    stopped_before_deleting = each(false, true)
    for index, (from, to, contents) in installer_steps[..done] {
      write_file("machine/{to}", contents)
      if from != to and not (stopped_before_deleting and index == done - 1) {
        remove_file("machine/{from}")
      }
    }

    expect run_command("status machine releases").stdout.contains("between releases 1.0 and 2.0")
    succeed("upgrade machine releases")
    expect machine_tree() == upgraded_tree
  })
}

test "a link takes the place of an empty folder that an installer made for it" with scenarios {
  with_example(() => {
    link_elsewhere("data/run-002")
    main_host().run_function(() => io.make_folders("machine/results/run-002"))
    original = machine_tree()
    succeed("upgrade machine releases")
    expect machine_tree().has("results/run-002 (link)")
    succeed("rollback machine")
    expect machine_tree() == original
  })
}

fn check_line(path: Str, text: Str) -> Text {
  "Check: {path} is a link to {text}, and the upgrade will break it\n"
}

test "each link that the upgrade breaks is named, and is left as it is" with scenarios {
  with_example(() => {
    make_link("methods/current", "blank.gc")
    make_link("config/active.cal", "../cal/detector.cal")
    make_link("data/latest", "run-002")
    make_link("config/spare.cal", "../cal/missing.cal")
    result = run_command("{each("preview", "upgrade")} machine releases")
    expect result.exit_code == 0
    expect result.stdout.starts_with(
      "Layout: release 1.0\n"
        + check_line("config/active.cal", "../cal/detector.cal")
        + check_line("methods/current", "blank.gc")
        + "Plan: "
    )
  })
}

test "without --all, ten links are named and the rest are counted" with scenarios {
  with_example(() => {
    (count, rest) = each(
      (10, ""),
      (11, "Check: 1 more link will break\n"),
      (12, "Check: 2 more links will break\n"),
    )
    names = List.filled_by(count, number => "methods/{number.zero_pad(2)}")
    for name in reverse names { make_link(name, "blank.gc") }
    lines = names.map(name => check_line(name, "blank.gc"))
    expect run_command("preview machine releases").stdout
      .starts_with("Layout: release 1.0\n{lines[..10].join("")}{rest}Plan: ")
    expect run_command("preview machine releases --all").stdout
      .starts_with("Layout: release 1.0\n{lines.join("")}Plan: ")
  })
}

test "a damaged factory file is noticed before anything changes" with scenarios {
  with_example(() => {
    before = machine_tree()
    write_file("releases/3.0/files/methods/lc/sugars.lc", "flow=6")
    result =
      run_command(each("upgrade machine releases", "preview machine releases", "releases releases"))
    expect result.exit_code == 2
    expect result.stderr.contains("3.0/files/methods/lc/sugars.lc doesn't match its checksum")
    expect machine_tree() == before
  })
}

test "new folders and added files take over the old folders' owners and permissions"
    with scenarios {
  with_example(() => {
    main_host().run_function(() => {
      file_details.chmod("machine/config", 0o770)
      file_details.chown("machine/config", 1000, 1000)
    })

    remove_file("machine/config/unit.ini")
    succeed("upgrade machine releases")
    expect owner_and_mode("machine/instrument/settings") == (1000, 0o770)
    expect owner_and_mode("machine/instrument/settings/unit.ini") == (1000, 0o660)
  })
}

test "the instrument can still write a default that was replaced" with scenarios {
  with_example(() => {
    private = Access { mode: 0o600, user: 1234, group: 1234 }
    set_access("machine/config/unit.ini", private)
    succeed("upgrade machine releases")
    expect access_at("machine/instrument/settings/unit.ini") == private
    succeed("rollback machine")
    expect access_at("machine/config/unit.ini") == private
  })
}

test "each rollback undoes one upgrade" with scenarios {
  with_example(() => {
    main_host().run_function(() => file_details.chmod("machine/cal", 0o750))
    at_first = machine_tree()
    succeed("upgrade machine releases --to 2.0")
    in_between = machine_tree()
    succeed("upgrade machine releases")

    expect run_command("rollback machine")
      == CommandResult { stdout: "Rolled back the upgrade to release 3.0.\n" }
    expect machine_tree() == in_between
    succeed("rollback machine")
    expect machine_tree() == at_first
    expect owner_and_mode("machine/cal") == (0, 0o750)
    expect run_command("rollback machine")
      == CommandResult { exit_code: 1, stderr: "relayout: there's no upgrade to roll back\n" }
  })
}

test "a rollback keeps what has been measured since, and the next upgrade takes it in"
    with scenarios {
  with_example(() => {
    succeed("upgrade machine releases")
    write_file("machine/instrument/calibration/detector.cal", "gain=1.1")
    write_file("machine/results/run-003/trace.raw", "5")
    expect run_command("rollback machine").stdout
      .starts_with("results/run-003/trace.raw is newer than the upgrade, and stays there.\n")
    expect machine_tree().has("cal/detector.cal: gain=1.1")

    succeed("upgrade machine releases")
    expect machine_tree().has("results/run-003/trace.raw: 5")
  })
}

test "a rollback won't take away an edit" with scenarios {
  with_example(() => {
    succeed("upgrade machine releases")
    write_file("machine/instrument/settings/unit.ini", "baud=300")
    edited = machine_tree()
    expect run_command("rollback machine") == CommandResult {
      exit_code: 1,
      stderr: "relayout: instrument/settings/unit.ini has been edited since the upgrade installed it: "
        + "rename it\n",
    }

    expect machine_tree() == edited
  })
}

test "a rollback's preview says what it would leave, or why it would be refused" with scenarios {
  with_example(() => {
    succeed("upgrade machine releases")
    write_file("machine/reports/q.pdf", "first quarter")
    expect run_command("rollback machine --preview") == CommandResult {
      stdout: "reports/q.pdf is newer than the upgrade, and stays there.\n"
        + "Would roll back the upgrade to release 3.0.\n",
    }

    write_file("machine/instrument/settings/unit.ini", "baud=300")
    expect roll_back_as_previewed().exit_code == 1
  })
}

test "a rollback leaves a folder that has taken a file's place" with scenarios {
  with_example(() => {
    succeed("upgrade machine releases")
    path = "machine/methods/{each("lc/sugars.lc", "gc/kirsch.gc")}"
    remove_file(path)
    write_file("{path}/steps", "mine")
    succeed("rollback machine")
    expect read_file("{path}/steps") == "mine"
  })
}

test "a rollback doesn't take files that are now behind a link for deleted" with scenarios {
  with_example(() => {
    succeed("upgrade machine releases")
    link_elsewhere("results")
    linked = machine_tree()
    expect run_command("rollback machine") == CommandResult {
      exit_code: 1,
      stderr: "relayout: results is a link, and the rollback has to take files from behind it: "
        + "put the real folder there\n",
    }

    expect machine_tree() == linked
  })
}

test "a rollback works after a backup or a cleanup has dropped the record's empty folder"
    with scenarios {
  with_example(() => {
    original = machine_tree()
    succeed("upgrade machine releases")
    main_host().run_function(() => io.remove("machine/.relayout/1/new"))
    succeed("rollback machine")
    expect machine_tree() == original
  })
}

test "a rollback says so if a replaced file has been deleted from the record" with scenarios {
  with_example(() => {
    succeed("upgrade machine releases")
    expect read_file("machine/.relayout/1/held/1") == "baud=9600\n"
    remove_file("machine/.relayout/1/held/1")
    expect run_command("rollback machine").stdout
      .starts_with("config/unit.ini can't be put back, since it has been deleted.\n")
  })
}

test "an upgrade isn't repeated, or followed by one from older releases" with scenarios {
  with_example(() => {
    succeed("upgrade machine releases --from 1.0")
    expect run_command("upgrade machine releases --from 1.0") == CommandResult {
      exit_code: 1,
      stderr: "relayout: this folder has been upgraded to release 3.0, so it's past 1.0\n",
    }

    main_host().run_function(() => io.remove_tree("releases/3.0"))
    expect run_command("upgrade machine releases") == CommandResult {
      exit_code: 1,
      stderr: "relayout: this folder has been upgraded to release 3.0, which these releases lack\n",
    }

    expect machine_tree() == upgraded_tree
  })
}

fn expect_recovery(original: [Text], goes_forward: Bool) {
  customers = ["gain=1.0473", "3 9 41 12", "2 8 57 10", "flow=0.9", "oven=78", "lamp off"]
  expect_somewhere(customers.map(line => "{line}\n"))
  expect_recovery_to(if goes_forward { upgraded_tree[..] } else { original }, goes_forward)
}

test "whatever fails during an upgrade, it can be finished or undone" with scenarios {
  set_time_limit(300s)
  with_example(() => {
    original = machine_tree()
    goes_forward = each(true, false)
    has_exclusive_renames = each(true, false)
    main_host().edit_disk(disk => disk.supports_new_renames = has_exclusive_renames)
    result = simulate(() => run_command("upgrade machine releases"))
    if result.exit_code == 0 { expect machine_tree() == upgraded_tree }
    if result.exit_code is 1 | 2 { expect machine_tree() == original }
    expect_recovery(original, goes_forward)
  })
}

test "whatever fails during a rollback, it can be finished or upgraded again" with scenarios {
  set_time_limit(300s)
  with_example(() => {
    original = machine_tree()
    goes_forward = each(true, false)
    has_exclusive_renames = each(true, false)
    main_host().edit_disk(disk => disk.supports_new_renames = has_exclusive_renames)
    succeed("upgrade machine releases")
    result = simulate(() => run_command("rollback machine"))
    if result.exit_code == 0 { expect machine_tree() == original }
    expect_recovery(original, goes_forward)
  })
}

test "two commands at once act as if one ran after the other" with scenarios {
  with_example(() => {
    succeed("upgrade machine releases --to 2.0")
    first = each("upgrade machine releases", "rollback machine", "rollback machine --carry")
    second = each("upgrade machine releases", "rollback machine", "preview machine releases")
    check_concurrent(first, second, reads: ["preview machine releases --all"], busy: [
      "another run",
    ])
  })
}

// Runs the test once for each of the command's file operations, and tries to write a file just
// before it. Returns whether it did, which it only does if the file `beside` is there then.
fn write_during(command: Str, beside: Str, path: Str, contents: Str) -> Bool {
  (_, is_written) = meddle_with(command, step: 1, _ => {
    if read_file(beside) is none { return false }
    write_file(path, contents)
    true
  })

  is_written
}

test "a default that's edited during the upgrade is kept" with scenarios {
  set_time_limit(300s)
  with_example(() => {
    path = "machine/methods/solvents.gc"
    if write_during("upgrade machine releases", path, path, "oven=99") {
      succeed("upgrade machine releases")
      expect read_file("machine/methods/gc/solvents.gc") == "oven=99"
    }
  })
}

test "a measurement that's saved during the upgrade is moved by the next one" with scenarios {
  set_time_limit(300s)
  with_example(() => {
    run = "machine/data/run-002"
    if write_during("upgrade machine releases", "{run}/trace.raw", "{run}/late.raw", "7") {
      succeed("upgrade machine releases")
      expect machine_tree() == (upgraded_tree + ["results/run-002/late.raw: 7"]).sorted()
    }
  })
}

test "a default that's edited during the rollback is kept" with scenarios {
  set_time_limit(300s)
  with_example(() => {
    succeed("upgrade machine releases")
    path = "machine/instrument/settings/unit.ini"
    if write_during("rollback machine", path, path, "baud=300") {
      expect read_file(path) == "baud=300"
      expect run_command("rollback machine").stderr.contains("unit.ini has been edited")
    }
  })
}

// The upgrade has just moved its first file.
fn kill_an_upgrade_halfway() {
  kill_upgrade_when(step: 10, () => read_file("machine/cal/detector.cal") is none)
}

test "an upgrade that was killed is recognized, and previewed from its record" with scenarios {
  with_example(() => {
    kill_an_upgrade_halfway()
    expect run_command("status machine releases").stdout
      .starts_with("Layout: the upgrade to release 3.0 stopped halfway\n")
    expect run_command("preview machine releases").stdout.contains(
      "calibration     move     cal/detector.cal -> instrument/calibration/detector.cal\n"
    )
    expect run_command("upgrade machine releases --to 2.0").stderr
      == "relayout: first finish that upgrade with --to 3.0, or roll it back\n"

    expect roll_back_as_previewed("--carry") == CommandResult {
      exit_code: 1,
      stderr: "relayout: the upgrade stopped halfway: finish it, or roll back without --carry\n",
    }

    write_file("machine/data/late.raw", "7")
    succeed("upgrade machine releases")
    expect machine_tree() == (upgraded_tree + ["results/late.raw: 7"]).sorted()
  })
}

test "a technician who can't give folders to their old owner is warned" with scenarios {
  with_example(() => {
    main_host().run_function(() => {
      for entry in io.walk("machine", _ => true) { file_details.chown(entry.path, 1000, 1000) }
      file_details.chown("machine", 1000, 1000)
      file_details.chmod("machine/cal", 0o775)
      file_details.chown("machine/cal", 500, 1000)
    })

    main_host().edit_disk(disk => (disk.user, disk.group) = (1000, 1000))
    result = run_command("upgrade machine releases")
    expect result.exit_code == 0
    expect result.stderr.starts_with("relayout: warning: 1 folder, such as instrument/calibration,")
    expect machine_tree() == upgraded_tree
  })
}

test "a technician who can't give a default to its old owner is warned, even after a kill"
    with scenarios {
  with_example(() => {
    main_host().run_function(() => {
      for entry in io.walk("machine", _ => true) { file_details.chown(entry.path, 1000, 1000) }
      file_details.chown("machine", 1000, 1000)
      file_details.chown("machine/config/unit.ini", 500, 1000)
    })

    main_host().edit_disk(disk => (disk.user, disk.group) = (1000, 1000))
    if each(false, true) { kill_an_upgrade_halfway() }
    result = run_command("upgrade machine releases")
    expect result.exit_code == 0
    expect result.stderr
      == "relayout: warning: 1 file, such as instrument/settings/unit.ini, couldn't be given the "
        + "old owner and permissions: check that the instrument can write there\n"
    expect machine_tree() == upgraded_tree
  })
}
