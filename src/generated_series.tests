// Several rollbacks in a row, plain or carrying, on generated machines.
import random
import server/scenarios { run_command, write_file }
import ./cases { Case, is_recorded, with_case }
import ./generators { pick }
import ./machine { machine_tree }
import ./model { model_is_left_over, model_old_places, model_place }

// Carries a new file back through the upgrade from `start` to `end`, and returns where it then is.
// Returns none if the rollback is refused.
fn Case.carry_back(self, path: Str, start: Size, end: Size) -> Text? {
  places = model_old_places(@releases[..end + 1], path, start)
  result = run_command("rollback machine --carry")
  if result.exit_code == 1 {
    expect places.size != 1 or not result.stderr.contains(path)
    return none
  }

  place = places.first() else path
  expect result.exit_code == 0 and places.size <= 1 and machine_tree().has("{place}: new")
  place
}

// A late file in the first layout makes the second upgrade begin before the first one ended.
fn check_two_carries(seed: u64) {
  with_case(seed, case => {
    var rng = random.new(seed)
    newest = case.releases.size - 1
    (first, last) = (case.releases[0].layout.folders, case.releases[newest].layout.folders)
    stop = 1 + rng.below(newest)
    if first.is_empty() or last.is_empty() or not is_recorded("--from 0 --to {stop}") { return }
    write_file("machine/{pick(edit rng, first.keys())}/late", "late")
    if not is_recorded("") { return }

    path = "{pick(edit rng, last.keys())}/{pick(edit rng, ["new.gc", "new.lc"])}"
    write_file("machine/{path}", "new")
    _ = case.carry_back(case.carry_back(path, stop, newest) else return, 0, stop)
  })
}

test "each carry takes new work to the release that the upgrade before it reached" (seed: u64)
    with scenarios {
  check_two_carries(seed +% u64(each(0..4)))
}

// The machine stops at any releases, and each rollback may carry.
fn check_rollbacks(seed: u64) {
  with_case(seed, case => {
    var rng = random.new(seed), starts = List<Size>(), reached: Size = 0
    newest = case.releases.size - 1
    for stop in 1..=newest {
      if stop < newest and rng.below(4) == 0 { continue }
      if not is_recorded("--from {reached} --to {stop}") { return }
      starts.push(reached)
      reached = stop
    }

    declared = case.releases[newest].layout.folders.keys()
    if declared.is_empty() { return }
    path = "{pick(edit rng, declared)}/{pick(edit rng, ["new", "new", "d/new"])}"
    if model_is_left_over(case.releases, path) { return }
    write_file("machine/{path}", "new")
    for start in reverse starts {
      result = run_command("rollback machine {pick(edit rng, ["", "--carry"])}")
      if result.exit_code == 1 and result.stderr.contains("/new is new") { return }
      expect result.exit_code == 0
      [place] = machine_tree().filter_map(entry => Text(try entry.strip_suffix(": new")))
        else panic("the new file is lost")
      if case.releases[start].layout.folders.any((folder, _) => place.starts_with("{folder}/")) {
        expect model_place(case.releases[start..], place) == path
      }
    }
  })
}

test "no series of rollbacks leaves a new file in a folder whose files belong elsewhere" (seed: u64)
    with scenarios {
  check_rollbacks(seed +% u64(each(0..4)))
}

test "no series of rollbacks leaves a file in a customer's folder with an old subfolder's name"
    with scenarios {
  seed: u64 = each(32547, 16614340482829275207)
  check_rollbacks(seed)
}
