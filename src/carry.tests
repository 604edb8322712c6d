// Rollbacks with --carry, by the real commands.
import io
import server/scenarios {
  CommandResult, main_host, read_file, remove_file, run_command, write_file,
}
import ./access { Access }
import ./machine {
  access_at, expect_refused_rollback, expect_somewhere, expect_stray, link_elsewhere, machine_tree,
  make_folder, make_link, roll_back_as_previewed, set_access, succeed, with_example, with_machine,
  write_files,
}
import ./samples { move, numbered, retire, split }
import ./stops { kill_anywhere, meddle_with }

// The scene is given the tree from before the upgrade.
fn with_upgraded_example(scene: fn([Text])) {
  with_example(() => {
    original = machine_tree()
    succeed("upgrade machine releases")
    scene(original)
  })
}

// Release 1 swaps a and b, moves lamp to optics, and merges old into runs.
fn with_swap_and_merge(scene: fn()) {
  both = "a=calibration b=calibration runs=measurements"
  changes = [move("a", "b"), move("b", "a"), move("lamp", "optics"), move("old", "runs")]
  releases = [
    numbered(0, "{both} lamp=calibration old=measurements"),
    numbered(1, "{both} optics=calibration", changes),
  ]
  with_machine(releases, "a/uv.cal b/ir.cal lamp/l.cal runs/r2/t.raw old/r1/t.raw", () => {
    succeed("upgrade machine releases --from 0")
    scene()
  })
}

fn carry_back(options: Str = "") -> Text {
  result = roll_back_as_previewed("--carry {options}")
  expect result.exit_code == 0 and result.stderr == ""
  result.stdout
}

fn expect_refusal(reasons: [Str]) {
  expect_refused_rollback("--carry", reasons.map(reason => "relayout: {reason}\n").join(""))
}

test "new files and links go to their old places" with scenarios {
  with_upgraded_example(original => {
    write_files("instrument/calibration/lamp.cal methods/gc/plum.gc results/run-002/report.txt")
    make_link("results/latest", "run-002")
    (options, measurements) = each(
      ("", "measurement     move     results/ -> data/ (2 files)\n"),
      (
        "--all",
        "measurement     move     results/latest -> data/latest\n"
          + "measurement     move     results/run-002/report.txt -> data/run-002/report.txt\n",
      ),
    )
    expect carry_back(options)
      == "calibration     move     instrument/calibration/lamp.cal -> cal/lamp.cal\n"
        + measurements
        + "own method      move     methods/gc/plum.gc -> methods/plum.gc\n"
        + "Rolled back the upgrade to release 3.0.\n"
    carried: List<Text> = [
      "cal/lamp.cal: instrument/calibration/lamp.cal",
      "data/latest (link)",
      "data/run-002/report.txt: results/run-002/report.txt",
      "methods/plum.gc: methods/gc/plum.gc",
    ]
    expect machine_tree() == (original + carried).sorted()
  })
}

test "a new file that's at its old place, has none or is retired isn't carried" with scenarios {
  with_upgraded_example(_ => {
    listing = "methods/gc/notes methods/notes reports/q.pdf retired/3.0/macros/day.mac"
    write_files(listing)
    expect carry_back() == """
      methods/gc/notes is newer than the upgrade, and stays there.
      reports/q.pdf is newer than the upgrade, and stays there.
      retired/3.0/macros/day.mac is newer than the upgrade, and stays there.
      Rolled back the upgrade to release 3.0.

      """
    for path in listing.words() { expect read_file("machine/{path}") == path }
  })
}

test "new files swap folders as the old ones do" with scenarios {
  with_swap_and_merge(() => {
    write_files("a/n.cal b/n.cal optics/n.cal")
    expect carry_back() == """
      calibration     move     a/n.cal -> b/n.cal
      calibration     move     b/n.cal -> a/n.cal
      calibration     move     optics/n.cal -> lamp/n.cal
      Rolled back the upgrade to release 1.

      """
    expect read_file("machine/a/n.cal") == "b/n.cal" and read_file("machine/b/n.cal") == "a/n.cal"
    expect read_file("machine/runs/r2/t.raw") == "runs/r2/t.raw"
  })
}

test "one refusal names each file with several places, and both of any that would meet"
    with scenarios {
  with_swap_and_merge(() => {
    write_file("machine/lamp/n.cal", "new lamp")
    write_file("machine/optics/n.cal", "new lamp")
    write_files("runs/r3/t.raw lamp/l.cal")
    expect_refusal([
      "runs/r3/t.raw is new, and could belong at old/r3/t.raw or runs/r3/t.raw: "
        + "move it out of the data folder, and put it there after the rollback",
      "optics/l.cal and lamp/l.cal would both end at lamp/l.cal: rename one that's new",
      "optics/n.cal and lamp/n.cal would both end at lamp/n.cal: rename one that's new",
    ])
  })
}

test "a carried file can't end where a folder is needed" with scenarios {
  with_swap_and_merge(() => {
    (listing, file, other) = each(
      ("lamp/x optics/x/n.cal", "lamp/x", "optics/x/n.cal"),
      ("optics/x lamp/x/n.cal", "optics/x", "lamp/x/n.cal"),
    )
    write_files(listing)
    expect_refusal([
      "{file} would end at lamp/x, where {other} needs a folder: rename one that's new",
    ])
  })
}

test "in a reused folder, just the files with no old place stop a carry" with scenarios {
  // The name `ir` is new in release 1, so only cal's own files can have been in release 0.
  lamps = "cal=calibration uv=calibration"
  releases = [
    numbered(0, "cal=calibration"),
    numbered(1, "{lamps} ir=calibration", [split("cal", [("*.cal", "uv")])]),
    numbered(2, lamps, [move("ir", "cal")]),
  ]
  with_machine(releases, "cal/lamp.cal", () => {
    succeed("upgrade machine releases --from 0")
    write_files("cal/new.cal cal/new.txt")
    expect_stray("cal/new.cal", "--carry")

    remove_file("machine/cal/new.cal")
    _ = carry_back()
    expect machine_tree() == ["cal/", "cal/lamp.cal: cal/lamp.cal", "cal/new.txt: cal/new.txt"]
  })
}

test "an edited default is retired, and the old one returns" with scenarios {
  with_upgraded_example(_ => {
    write_files("instrument/calibration/lamp.cal methods/gc/plum.gc reports/q.pdf")
    write_files("results/run-003/trace.raw results/run-002/report.txt")
    write_files("instrument/settings/unit.ini methods/lc/sugars.lc")
    expect carry_back() == """
      calibration     move     instrument/calibration/lamp.cal -> cal/lamp.cal
      measurement     move     results/ -> data/ (2 files)
      edited method   retire   methods/lc/sugars.lc -> retired/rollback-1/methods/lc/sugars.lc
      edited default  retire   instrument/settings/unit.ini -> retired/rollback-1/instrument/settings/unit.ini
      own method      move     methods/gc/plum.gc -> methods/plum.gc
      reports/q.pdf is newer than the upgrade, and stays there.
      Rolled back the upgrade to release 3.0.

      """
    expect read_file("machine/config/unit.ini") == "baud=9600\n"
    for path in ["instrument/settings/unit.ini", "methods/lc/sugars.lc"] {
      expect read_file("machine/retired/rollback-1/{path}") == path
    }

    expect run_command("preview machine releases --from 1.0 --all").stdout == """
      Layout: release 1.0
      Plan: go straight to release 3.0, with the changes of 2.0, 3.0 (11 folders to make, 7 to remove)

      calibration     move     cal/detector.cal -> instrument/calibration/detector.cal
      calibration     move     cal/lamp.cal -> instrument/calibration/lamp.cal
      measurement     move     data/run-001/trace.raw -> results/run-001/trace.raw
      measurement     move     data/run-002/report.txt -> results/run-002/report.txt
      measurement     move     data/run-002/trace.raw -> results/run-002/trace.raw
      measurement     move     data/run-003/trace.raw -> results/run-003/trace.raw
      default         replace  config/unit.ini -> instrument/settings/unit.ini
      default         remove   macros/purge.mac
      default         move     methods/blank.gc -> methods/gc/blank.gc
      default         add      methods/lc/caffeine.lc.factory
      default         add      methods/lc/sugars.lc
      default         replace  methods/solvents.gc -> methods/gc/solvents.gc
      edited method   move     methods/caffeine.lc -> methods/lc/caffeine.lc (instead of 3.0's version)
      own method      move     methods/kirsch.gc -> methods/gc/kirsch.gc
      own method      move     methods/plum.gc -> methods/gc/plum.gc
      own file        retire   macros/night.mac -> retired/3.0/macros/night.mac
      own file        keep     reports/q.pdf
      retired         keep     retired/rollback-1/instrument/settings/unit.ini
      retired         keep     retired/rollback-1/methods/lc/sugars.lc

      """
  })
}

test "an edited default isn't retired onto another file, or through a link" with scenarios {
  with_upgraded_example(_ => {
    (path, place) = ("methods/lc/sugars.lc", "retired/rollback-1/methods/lc/sugars.lc")
    write_files(path)
    if each(false, true) {
      write_files(place)
      expect_refusal(["{path} and {place} would both end at {place}: rename one that's new"])
    } else {
      make_link("retired/rollback-1", "3.0")
      expect_refusal([
        "retired/rollback-1 would end at retired/rollback-1, where {path} needs a folder: "
          + "rename one that's new",
      ])
    }
  })
}

test "a second rollback takes the same files on through the upgrade before" with scenarios {
  with_example(() => {
    succeed("upgrade machine releases --to 2.0")
    succeed("upgrade machine releases")
    write_files("instrument/settings/mine.ini instrument/settings/unit.ini results/late.raw")
    expect carry_back() == """
      edited default  retire   instrument/settings/unit.ini -> retired/rollback-2/instrument/settings/unit.ini
      own file        move     instrument/settings/mine.ini -> config/mine.ini
      Rolled back the upgrade to release 3.0.

      """
    expect carry_back() == """
      measurement     move     results/ -> data/ (1 file)
      Rolled back the upgrade to release 2.0.

      """
    expect read_file("machine/config/mine.ini") == "instrument/settings/mine.ini"
    expect read_file("machine/data/late.raw") == "results/late.raw"
  })
}

const private = Access { mode: 0o700, user: 1000, group: 1000 }
const teamwork = Access { mode: 0o2770, user: 1001, group: 50 }

test "new folders move with their owner and permissions, even empty ones" with scenarios {
  with_upgraded_example(original => {
    write_files("results/run-003/trace.raw")
    make_folder("methods/gc/drafts.gc/old")
    set_access("machine/results/run-003", private)
    set_access("machine/methods/gc/drafts.gc/old", teamwork)
    _ = carry_back()
    carried: List<Text> = [
      "data/run-003/",
      "data/run-003/trace.raw: results/run-003/trace.raw",
      "methods/drafts.gc/",
      "methods/drafts.gc/old/",
    ]
    expect machine_tree() == (original + carried).sorted()
    expect access_at("machine/data/run-003") == private
    expect access_at("machine/methods/drafts.gc/old") == teamwork
  })
}

test "new folders of one name swap their owners and permissions when they're carried"
    with scenarios {
  with_swap_and_merge(() => {
    write_files("a/2027/n.cal")
    make_folder("b/2027")
    set_access("machine/a/2027", private)
    set_access("machine/b/2027", teamwork)
    _ = carry_back()
    expect machine_tree().filter(entry => entry.contains("2027"))
      == ["a/2027/", "b/2027/", "b/2027/n.cal: a/2027/n.cal"]
    expect access_at("machine/b/2027") == private and access_at("machine/a/2027") == teamwork
  })
}

test "a carry refuses an empty folder as it would a file" with scenarios {
  with_swap_and_merge(() => {
    make_folder("runs/r3")
    make_folder("optics/x")
    write_files("lamp/x")
    expect_refusal([
      "runs/r3/ is new, and could belong at old/r3/ or runs/r3/: "
        + "move it out of the data folder, and put it there after the rollback",
      "lamp/x would end at lamp/x, where optics/x/ needs a folder: rename one that's new",
    ])
  })
}

test "a retired default stays as private as it was, and retired/ keeps its owner" with scenarios {
  with_upgraded_example(_ => {
    write_files("instrument/settings/unit.ini")
    set_access("machine/instrument/settings", private)
    set_access("machine/retired", teamwork)
    _ = carry_back()
    expect access_at("machine/retired/rollback-1/instrument/settings") == private
    expect access_at("machine/{each("retired", "retired/rollback-1")}") == teamwork
  })
}

test "if the folder was halfway, new work goes to the oldest layout" with scenarios {
  with_example(() => {
    write_files("results/run-003/trace.raw")
    set_access("machine/results/run-003", private)
    original = machine_tree()
    succeed("upgrade machine releases")
    write_files("results/run-003/report.txt")
    _ = carry_back()
    carried: List<Text> = ["data/run-003/", "data/run-003/report.txt: results/run-003/report.txt"]
    expect machine_tree() == (original + carried).sorted()
    expect access_at("machine/data/run-003") == private
  })
}

test "a copy of a dropped default clashes with that one, or else isn't carried" with scenarios {
  releases = [numbered(0, "a", factory: "a/x=v0"), numbered(1, "b", [move("a", "b")])]
  with_machine(releases, scene: () => {
    had_default = each(true, false)
    write_file("machine/a/{if had_default { "x" } else { "y" }}", "v0")
    succeed("upgrade machine releases --from 0")
    write_file("machine/b/x", "v0")
    if had_default {
      expect_refusal([
        "the record's copy of a/x and b/x would both end at a/x: rename one that's new",
      ])
    } else {
      expect carry_back().starts_with("b/x is newer than the upgrade, and stays there.\n")
    }
  })
}

test "a link that hides moved files isn't carried as new work" with scenarios {
  with_upgraded_example(_ => {
    link_elsewhere("results/run-001")
    expect_refusal([
      "results/run-001 is a link, and the rollback has to take files from behind it: "
        + "put the real folder there",
    ])
  })
}

test "a record from an older version can only be rolled back plainly" with scenarios {
  with_machine([], "unit/lamp", () => {
    write_file(
      "machine/.relayout/1/done.json",
      `{"release": "2", "items": [{"before": "cal/lamp", "after": "unit/lamp"}],`
        + `"old_folders": [], "new_folders": []}`,
    )
    expect_refusal([
      "the record .relayout/1 is from an older version of relayout: roll back without --carry",
    ])
    succeed("rollback machine")
    expect read_file("machine/cal/lamp") == "unit/lamp"
  })
}

// Release 1 swaps a and b, moves data to results, and replaces a default. Then the lab goes on.
fn with_new_work(scene: fn()) {
  lamps = "a=calibration b=calibration"
  changes = [move("a", "b"), move("b", "a"), move("data", "results"), retire("macros")]
  releases = [
    numbered(0, "{lamps} data=measurements macros", factory: "unit=v0"),
    numbered(1, "{lamps} results=measurements", changes, "unit=v1"),
  ]
  with_machine(releases, "a/uv macros/night", () => {
    write_file("machine/unit", "v0")
    succeed("upgrade machine releases --from 0")
    write_files("a/n b/n/x results/run/t unit")
    make_folder("results/empty")
    main_host().run_function(() => io.sync_tree("machine"))
    scene()
  })
}

const new_work: List<Text> = ["a/n", "b/n/x", "results/run/t", "unit"]

const carried_tree: List<Text> = [
  "a/",
  "a/n/",
  "a/n/x: b/n/x",
  "a/uv: a/uv",
  "b/",
  "b/n: a/n",
  "data/",
  "data/empty/",
  "data/run/",
  "data/run/t: results/run/t",
  "macros/",
  "macros/night: macros/night",
  "retired/",
  "retired/rollback-1/",
  "retired/rollback-1/unit: unit",
  "unit: v0",
]

const carried_list = """
  calibration     move     a/n -> b/n
  calibration     move     b/n/x -> a/n/x
  measurement     move     results/ -> data/ (1 file)
  edited default  retire   unit -> retired/rollback-1/unit
  Rolled back the upgrade to release 1.

  """

fn is_stopped() -> Bool {
  run_command("status machine releases").stdout.starts_with("Layout: the rollback of the upgrade")
}

test "whatever fails while new work is carried, nothing is lost and it can be finished"
    with scenarios {
  set_time_limit(300s)
  with_new_work(() => {
    has_exclusive_renames = each(true, false)
    main_host().edit_disk(disk => disk.supports_new_renames = has_exclusive_renames)
    before = machine_tree()
    result = simulate(() => run_command("rollback machine --carry"))
    if result.exit_code == 0 { expect machine_tree() == carried_tree }
    if result.exit_code is 1 | 2 { expect machine_tree() == before }
    expect_somewhere(new_work + ["a/uv", "macros/night", "v0"])

    again = run_command("rollback machine --carry")
    expect again == CommandResult { stdout: carried_list }
      or again.stderr == "relayout: there's no upgrade to roll back\n"
    scenarios.power_loss()
    expect machine_tree() == carried_tree
  })
}

// Kills a rollback at every `step`th file operation in turn. Returns whether it's then halfway.
fn kill_rollback(options: Str, step: Int) -> Bool {
  kill_anywhere("rollback machine {options}", step)
  is_stopped()
}

test "wherever a carry was killed, a plain rollback finishes it, and lists it all" with scenarios {
  set_time_limit(300s)
  with_new_work(() => {
    before = machine_tree()
    if kill_rollback("--carry", 1) { expect roll_back_as_previewed().stdout == carried_list }
    expect machine_tree() == carried_tree
      or (machine_tree() == before and read_file("machine/.relayout/1/carry.json") is none)
  })
}

test "an upgrade finishes a carry that was killed, and then puts the new work back" with scenarios {
  set_time_limit(120s)
  with_new_work(() => {
    if not kill_rollback("--carry", 10) { return }
    result = run_command("upgrade machine releases --from 0")
    expect result.exit_code == 0 and result.stdout.contains(carried_list)
    for path in new_work {
      place = if path == "unit" { "retired/rollback-1/unit" } else { path[..] }
      expect read_file("machine/{place}") == path
    }
  })
}

test "a stopped carry takes in what's saved or deleted, until old files return" with scenarios {
  set_time_limit(120s)
  with_new_work(() => {
    if not kill_rollback("--carry", 10) { return }
    if read_file("machine/.relayout/1/restoring.json") is not none { return }
    write_files("b/late results/late/t")
    is_deleted = read_file("machine/a/n") is not none
    if is_deleted { remove_file("machine/a/n") }

    list = roll_back_as_previewed("--all").stdout
    expect list.contains("b/late -> a/late\n") and list.contains("results/late/t -> data/late/t\n")
    expect list.contains("a/n -> b/n\n") != is_deleted
    expect list.contains("b/n can't be put back") == is_deleted
    late: List<Text> = ["a/late: b/late", "data/late/", "data/late/t: results/late/t"]
    expect machine_tree()
      == (carried_tree + late).filter(entry => not is_deleted or entry != "b/n: a/n").sorted()
  })
}

test "a default that's edited during a carry is retired by the next run" with scenarios {
  set_time_limit(120s)
  with_new_work(() => {
    write_file("machine/unit", "v1")
    (result, is_edited) = meddle_with("rollback machine --carry", step: 5, _ => {
      is_there = read_file("machine/unit") == "v1"
      if is_there { write_files("unit") }
      is_there
    })

    if not is_edited { return }

    // A file that changes while it's being read stops the run before it has begun.
    if result.exit_code == 2 { succeed("rollback machine --carry") }
    if result.exit_code == 3 { succeed("rollback machine") }
    expect machine_tree() == carried_tree
  })
}

test "a plain rollback that was killed can only be finished plainly" with scenarios {
  set_time_limit(120s)
  with_swap_and_merge(() => {
    if not kill_rollback("", 20) { return }
    expect_refusal(["a plain rollback stopped halfway: finish it, or roll back without --carry"])
    succeed("rollback machine")
    expect read_file("machine/a/uv.cal") == "a/uv.cal"
  })
}
