// Upgrades that merge identical files, where one of those changes before the upgrade has ended.
import io
import json
import sim
import server/scenarios {
  CommandResult, main_host, read_file, remove_file, run_command, write_file,
}
import ./machine { machine_tree, make_link, write_releases }
import ./main
import ./record { Changes }
import ./samples { move, numbered }

const example = embed "../example/"

// An upgrade of these machines makes fewer file operations than this.
const most_operations = 900

// Kills one upgrade after another, each a little later, until one has saved its record.
fn kill_before_any_file_moves() {
  for operation in 1..most_operations by 3 {
    _ = sim.pause_at_file_operation(
      operation,
      1m,
      () => run_command("upgrade machine releases"),
      process => sim.kill(process),
    )

    if read_file("machine/.relayout/1/gathering.json") is not none { return }
    main_host().run_function(() => io.remove_tree("machine/.relayout"))
  }
}

// Makes the stopped upgrade's record one from before the merged files were saved.
fn age_record() {
  path = "machine/.relayout/1/gathering.json"
  changes = json.decode_saved<Changes>(read_file(path) else panic("there's no record"))
  write_file(path, json.encode(Changes { ..changes, merged: none }))
}

test "finishing an upgrade doesn't take away a calibration's only copy" with scenarios {
  scenarios.run(main.main, autostart: false, files: example, () => {
    twin = "instrument/calibration/detector.cal"
    write_file("machine/{twin}", "gain=1.0473\n")
    kill_before_any_file_moves()
    if each(false, true) { age_record() }
    if each(true, false) {
      main_host().run_function(() => io.remove_tree("machine/instrument"))
    } else {
      write_file("machine/{each(twin, "cal/detector.cal")}", "gain=2\n")
    }

    before = machine_tree()
    result = run_command("upgrade machine releases")
    expect result.exit_code == 1 and result.stderr.ends_with("the upgrade was undone\n")
    expect result.stderr.contains("cal/detector.cal and {twin} ")
    expect machine_tree() == before and read_file("machine/cal/detector.cal") is not none
  })
}

// `spare` is set aside, and `twin` stays at `place` or is moved there.
data Pair { spare: Text, twin: Text, place: Text }

const pairs: List<Pair> = [
  Pair { spare: "ir/ref", twin: "uv/ref", place: "uv/ref" },
  Pair { spare: "old/run", twin: "data/run", place: "results/run" },
]

const upgrade = "upgrade machine releases --from 0"

// Each file holds the path that it belongs at.
fn with_pairs(scene: fn()) {
  scenarios.run(main.main, autostart: false, () => {
    changes = [move("ir", "uv"), move("data", "results"), move("old", "results")]
    write_releases([
      numbered(0, "uv=calibration ir=calibration data=measurements old=measurements"),
      numbered(1, "uv=calibration results=measurements", changes),
    ])
    for pair in pairs {
      for path in [pair.spare, pair.twin] { write_file("machine/{path}", pair.place) }
    }

    scene()
  })
}

type Damage = deleted | edited | linked

// Damages the twin wherever it is now. Returns false if no upgrade is under way.
fn Pair.damage(self, damage: Damage) -> Bool {
  latest = main_host().run_function(() => record.latest(io.Folder.open_to_read("machine")))
    else return false
  if latest.stage is :done { return false }
  var places: List<Text> = [@twin, @place]
  if latest.changes.items.find_where(item => item.before == @twin) is some(index) {
    places.push(latest.slot(index))
  }

  path = places.first_where(it => read_file("machine/{it}") is not none) else panic("it's lost")
  if damage is :edited { write_file("machine/{path}", "edited") }
  if damage is not :edited { remove_file("machine/{path}") }
  if damage is :linked { make_link(path, "../{@spare}") }
  true
}

fn Pair.expect_undone(self, result: CommandResult) {
  expect result.exit_code == 1 and result.stderr.contains("{@spare} and {@twin} ")
  expect read_file("machine/.relayout/1/rolled_back.json") is not none
  for pair in pairs { expect read_file("machine/{pair.spare}") == pair.place }
}

// An upgrade of that machine makes fewer file operations than this.
const most_with_pairs = 400

test "wherever it was killed, an upgrade is undone if a merged file's copy is no longer the same"
    with scenarios {
  set_time_limit(300s)
  with_pairs(() => {
    operation = 5 * each(1..=most_with_pairs / 5)
    (_, killed) = sim.pause_at_file_operation(
      operation,
      1m,
      () => run_command(upgrade),
      process => sim.kill(process),
    )

    if operation == most_with_pairs { expect killed is none }
    pair = each(pairs)
    if pair.damage(each(Damage.all)) { pair.expect_undone(run_command(upgrade)) }
  })
}

test "so it is if that copy changes while the upgrade is moving files" with scenarios {
  set_time_limit(300s)
  with_pairs(() => {
    (pair, damage) = (each(pairs), each(Damage.deleted, Damage.edited))
    (result, is_damaged) = sim.pause_at_file_operation(
      2 * each(1..=most_with_pairs / 2),
      1m,
      () => run_command(upgrade),
      _ => read_file("machine/results/run") is none and pair.damage(damage),
    )

    if is_damaged == true { pair.expect_undone(result) }
  })
}
