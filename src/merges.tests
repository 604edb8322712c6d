// Upgrades that merge identical files, where one of those changes before the upgrade has ended.
import io
import json
import server/scenarios {
  CommandResult, main_host, read_file, remove_file, run_command, write_file,
}
import ./machine { machine_tree, make_link, with_example, with_machine }
import ./record { Changes }
import ./samples { as_first, move, numbered }
import ./stops { kill_anywhere, kill_upgrade_when, meddle_with }

// Makes the stopped upgrade's record one from before the merged files were saved.
fn age_record() {
  path = "machine/.relayout/1/gathering.json"
  changes = json.decode_saved<Changes>(read_file(path) else panic("there's no record"))
  write_file(path, json.encode(Changes { ..changes, merged: none }))
}

test "finishing an upgrade doesn't take away a calibration's only copy" with scenarios {
  with_example(() => {
    twin = "instrument/calibration/detector.cal"
    write_file("machine/{twin}", "gain=1.0473\n")

    // It has saved its record, but moved no file yet.
    kill_upgrade_when(step: 3, () => read_file("machine/.relayout/1/gathering.json") is not none)
    if each(false, true) { age_record() }
    if each(true, false) {
      main_host().run_function(() => io.remove_tree("machine/instrument"))
    } else {
      write_file("machine/{each(twin, "cal/detector.cal")}", "gain=2\n")
    }

    before = machine_tree()
    result = run_command("upgrade machine releases")
    expect result.exit_code == 1 and result.stderr.ends_with("the upgrade was undone\n")
    expect result.stderr.contains("cal/detector.cal and {twin} ")
    expect machine_tree() == before and read_file("machine/cal/detector.cal") is not none
  })
}

// Release 2 merges ir into uv, and each has a ref.cal.
fn with_two_lamps(scene: fn()) {
  releases = [
    as_first(numbered(1, "ir=calibration uv=calibration")),
    numbered(2, "uv=calibration", [move("ir", "uv")]),
  ]
  with_machine(releases, scene: () => {
    for lamp in ["ir", "uv"] { write_file("machine/{lamp}/ref.cal", "same\n") }
    scene()
  })
}

test "two files for one path are merged if they're identical, and refused if not" with scenarios {
  with_two_lamps(() => {
    stdout = """
      Layout: release 1
      Plan: go straight to release 2, with the changes of 2 (0 folders to make, 1 to remove)

      calibration     merge    ir/ref.cal -> uv/ref.cal (an identical copy goes there)
      calibration     keep     uv/ref.cal

      """
    expect run_command("preview machine releases --from 1") == CommandResult { stdout }

    write_file("machine/uv/ref.cal", "other\n")
    expect run_command("upgrade machine releases --from 1") == CommandResult {
      exit_code: 1,
      stderr: "relayout: ir/ref.cal and uv/ref.cal differ, and both belong at uv/ref.cal: "
        + "rename one of them\n",
    }
  })
}

// These are the bytes that an older version wrote, so they stay as they are if the preview changes.
const older_plan = """
  Layout: release 1
  Plan: go straight to release 2, with the changes of 2 (0 folders to make, 1 to remove)

  calibration     merge    ir/ref.cal -> uv/ref.cal (an identical copy goes there)
  calibration     keep     uv/ref.cal

  """

const older_changes = `{"release": "2", "items": [{"before": "ir/ref.cal", "digest": `
  + `"a6328afc76e9db71da297ebff4b0d3e7a7eb3b01d917c05a6573fef121b6ecb6"}], `
  + `"old_folders": [], "new_folders": []}`

test "an older version's merges are checked by the plan that it saved" with scenarios {
  with_two_lamps(() => {
    write_file("machine/.relayout/1/plan.txt", older_plan)
    write_file("machine/.relayout/1/gathering.json", older_changes)
    write_file("machine/uv/ref.cal", "other\n")
    expect run_command("upgrade machine releases") == CommandResult {
      exit_code: 1,
      stdout: "Layout: the upgrade to release 2 stopped halfway\n"
        + "Rolled back the upgrade to release 2.\n",
      stderr: "relayout: ir/ref.cal and uv/ref.cal were to be merged, but one is gone or has "
        + "changed\nrelayout: the upgrade was undone\n",
    }
  })
}

// `spare` is set aside, and `twin` stays at `place` or is moved there.
data Pair { spare: Text, twin: Text, place: Text }

const pairs: List<Pair> = [
  Pair { spare: "ir/ref", twin: "uv/ref", place: "uv/ref" },
  Pair { spare: "old/run", twin: "data/run", place: "results/run" },
]

const upgrade = "upgrade machine releases --from 0"

// Each file holds the path that it belongs at.
fn with_pairs(scene: fn()) {
  changes = [move("ir", "uv"), move("data", "results"), move("old", "results")]
  releases = [
    numbered(0, "uv=calibration ir=calibration data=measurements old=measurements"),
    numbered(1, "uv=calibration results=measurements", changes),
  ]
  with_machine(releases, scene: () => {
    for pair in pairs {
      for path in [pair.spare, pair.twin] { write_file("machine/{path}", pair.place) }
    }

    scene()
  })
}

type Damage = deleted | edited | linked

// Damages the twin wherever it is now. Returns false if no upgrade is under way.
fn Pair.damage(self, damage: Damage) -> Bool {
  latest = main_host().run_function(() => record.latest(io.Folder.open_to_read("machine")))
    else return false
  if latest.stage is :done { return false }
  var places: List<Text> = [@twin, @place]
  if latest.changes.items.find_where(item => item.before == @twin) is some(index) {
    places.push(latest.slot(index))
  }

  path = places.first_where(it => read_file("machine/{it}") is not none) else panic("it's lost")
  if damage is :edited { write_file("machine/{path}", "edited") }
  if damage is not :edited { remove_file("machine/{path}") }
  if damage is :linked { make_link(path, "../{@spare}") }
  true
}

fn Pair.expect_undone(self, result: CommandResult) {
  expect result.exit_code == 1 and result.stderr.contains("{@spare} and {@twin} ")
  expect read_file("machine/.relayout/1/rolled_back.json") is not none
  for pair in pairs { expect read_file("machine/{pair.spare}") == pair.place }
}

test "wherever it was killed, an upgrade is undone if a merged file's copy is no longer the same"
    with scenarios {
  set_time_limit(300s)
  with_pairs(() => {
    kill_anywhere(upgrade, step: 5)
    pair = each(pairs)
    if pair.damage(each(Damage.all)) { pair.expect_undone(run_command(upgrade)) }
  })
}

test "an upgrade is undone if a merged file's copy changes while it's moving files" with scenarios {
  set_time_limit(300s)
  with_pairs(() => {
    (pair, damage) = (each(pairs), each(Damage.deleted, Damage.edited))
    (result, is_damaged) = meddle_with(upgrade, step: 2, _ => {
      read_file("machine/results/run") is none and pair.damage(damage)
    })

    if is_damaged { pair.expect_undone(result) }
  })
}
