// Rollbacks that carry generated new work.
import random
import server/scenarios { run_command, write_file }
import ./cases { Case, entries, with_case }
import ./generators { pick }
import ./machine { machine_tree, make_folder, roll_back_as_previewed, succeed }
import ./model { model_defaults, model_old_places }

// What a lab has done since the upgrade, and where the model says that it goes. Each file holds its
// own path, and a folder's path ends with a slash.
data NewWork { ends: Map<Text, Text> = Map(), refused: List<Text> = [], has_homeless: Bool = false }

fn Case.add_new_work(self, edit rng: random.Rng) -> NewWork {
  var work = NewWork {}
  folders = @after.filter(entry => entry.ends_with("/"))
  for number in 0..1 + rng.below(3) {
    name = pick(edit rng, ["new.gc", "new.lc", "y.lc", "run.gc/new", "run/new.gc", "{number}.gc/"])
    folder = pick(edit rng, folders)
    path = "{folder}{name}"
    if @after.any(entry => entry.starts_with("{path}: ")) or work.ends.has(path) { continue }
    if path.ends_with("/") { make_folder(path.trim_suffix("/")) }
    if not path.ends_with("/") { write_file("machine/{path}", path) }

    places = model_old_places(@releases, path)
    is_stray = places.is_empty() and @reuses(folder) and not path.ends_with("/")
    if places.size > 1 or is_stray { work.refused.push(path) }
    if places.size <= 1 { work.ends[path] = places.first() else path }
    if places.is_empty() { work.has_homeless = true }
  }

  // A default was installed if no old file, or none with its contents, belongs at its path.
  for (path, contents) in model_defaults(@releases[@releases.size - 1]) {
    is_installed = @after.has("{path}: {contents}")
      and not @original.files.any((from, had) => @place_of(from) == path and had == contents)
    if is_installed and rng.below(3) == 0 {
      write_file("machine/{path}", path)
      work.ends[path] = "retired/rollback-1/{path}"
    }
  }

  for path, end in work.ends {
    is_shared = work.ends.any((other, its_end) => other != path and its_end == end)
    if not path.ends_with("/") and (is_shared or @original.files.has(end)) {
      work.refused.push(path)
    }
  }

  work
}

fn check_carry(seed: u64, contests_copies: Bool = false) {
  with_case(seed, renews_defaults: seed % 2 == 0, contests_copies: contests_copies, case => {
    if case.before == case.after or not case.after.any(entry => entry.ends_with("/")) { return }
    succeed("upgrade machine releases --from 0")
    var rng = random.new(seed)
    work = case.add_new_work(edit rng)
    found = machine_tree()
    result = roll_back_as_previewed("--carry --all")
    if not work.refused.is_empty() {
      expect result.exit_code == 1 and result.stdout == "" and machine_tree() == found
      for path in work.refused { expect result.stderr.contains("{path} ") }
      return
    }

    expect result.exit_code == 0
    var expected = copy case.original, moves = List<Text>()
    for path, end in work.ends {
      if path.ends_with("/") {
        expected.empty_folders.push(end)
      } else {
        expected.files[end] = path
        if end != path { moves.push("{path} -> {end}") }
      }
    }

    expect machine_tree() == entries(expected, case.releases[0])
    rows = result.stdout.lines().filter(line => line.contains(" -> "))
    expect rows.map(row => Text(row[25..])).sorted() == moves.sorted()

    // A file that couldn't be carried may be in the upgrade's way.
    again = run_command("upgrade machine releases --from 0")
    if again.exit_code == 1 and work.has_homeless { return }
    expect again.exit_code == 0
    for path, end in work.ends {
      if end == path or end.starts_with("retired/") { continue }
      expect machine_tree().has(if path.ends_with("/") { path } else { "{path}: {path}" })
    }
  })
}

test "new work is carried and listed as the model says, and the upgrade puts it back" (seed: u64)
    with scenarios {
  check_carry(seed)
}

test "a carry follows the model where a release on the way used a new folder's name"
    with scenarios {
  if each(true, false) { check_carry(22) } else { check_carry(205, contests_copies: true) }
}

test "a carry follows the model where many defaults have copies" (seed: u64) with scenarios {
  check_carry(seed, contests_copies: true)
}
