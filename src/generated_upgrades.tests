// Previews and upgrades of generated machines.
import server/scenarios { run_command }
import ./cases { Case, file_entries, with_case }
import ./machine { expect_recovery_to, machine_tree, succeed }
import ./model { model_protects }
import ./release { Release }

// Does on paper what a preview's lines say, and expects that just one names each file.
fn follow(preview: Str, original: Map<Text, Text>, releases: [Release]) -> Map<Text, Text> {
  shipped = releases[releases.size - 1].factory
  var unnamed = copy original, placed = List<(Text, Text)>(), merged = List<(Text, Text)>()
  var installed = Set<Text>()
  (_, rows) = preview.cut_text("\n\n")
  for row in (rows else return original).lines() {
    (action, words) = (row[16..25].trim(), row[25..].words().list())
    (from, to) = (words[0], if words.get(1) == "->" { words[2] } else { words[0] })
    if action is "add" | "replace" { installed.add(to) }  // One file may replace two old ones.
    if action == "add" { continue }

    contents = unnamed.swap_remove(from) else panic("{from} isn't a file, or is named twice")
    expect row.starts_with("calibration ") == model_protects(releases[0], from)
    if not row.starts_with("default ") {
      expect row.starts_with("edited ") == releases[0].factory.has(from)
    }

    if action is "keep" | "move" | "retire" {
      expect (action == "keep") == (from == to)
      expect (action == "retire") == to.starts_with("retired/")
      expect row.contains("(instead of") == (shipped.has(to) and shipped[to] != contents)
      placed.push((to, contents))
    } else if action == "merge" {
      merged.push((to, contents))
    } else {
      expect row.starts_with("default ") and action is "replace" | "remove"
    }
  }

  placed.append(
    installed.map(path => (path, shipped.get(path) else shipped[path.trim_suffix(".factory")]))
  )
  files = Map.of_pairs(placed)
  expect unnamed.is_empty() and files.size == placed.size and merged.all(each => placed.has(each))
  files
}

// Expects that the preview and the upgrade both give the model's tree, and that a rollback undoes
// that.
fn check_there_and_back(case: Case) {
  preview = run_command("preview machine releases --from 0 --all")
  expect preview.exit_code == 0
  expect file_entries(follow(preview.stdout, case.original.files, case.releases))
    == case.after.filter(entry => not entry.ends_with("/"))

  succeed("upgrade machine releases --from 0")
  expect machine_tree() == case.after
  expect_recovery_to(case.before, false)
}

test "the preview, the upgrade and the model agree, and a rollback undoes it" (seed: u64)
    with scenarios {
  with_case(seed, case => check_there_and_back(case))
}

test "where copies' names are taken, an upgrade gives the model's tree, directly or in turn" (
  seed: u64,
) with scenarios {
  with_case(seed, renews_defaults: seed % 2 == 0, contests_copies: true, case => {
    check_there_and_back(case)
    for index in 0..case.releases.size {
      succeed("upgrade machine releases --from {max(index - 1, 0)} --to {index}")
    }

    expect machine_tree() == case.after
  })
}

test "a folder that was upgraded here is recognized, and needs nothing more" (seed: u64)
    with scenarios {
  with_case(seed, contests_copies: each(false, true), case => {
    if case.before == case.after { return }
    succeed("upgrade machine releases --from 0")
    again = run_command("upgrade machine releases")
    expect again.exit_code == 0 or (case.has_lookalike() and again.stderr.contains("--from"))
    expect machine_tree() == case.after
  })
}
