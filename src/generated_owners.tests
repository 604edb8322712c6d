// The owners and permissions of folders and defaults, on generated machines.
import file_details
import io
import random
import server/scenarios { main_host, run_command, write_file }
import ./access { Access }
import ./cases { is_recorded, with_case }
import ./machine { access_at, machine_tree, owner_and_mode, set_access, succeed }
import ./model { model_route }

fn machine_folders() -> List<Text> {
  machine_tree().filter_map(entry => Text(try entry.strip_suffix("/")))
}

fn upgrade_by_one_to(release: Size) {
  succeed("upgrade machine releases --from {release - 1} --to {release}")
}

// Follows the files: at each release, the folder that one ends in has the owner of a folder whose
// files belong there. That isn't so across releases, since a folder that one adds keeps its owner.
fn check_owners_follow_files(seed: u64) {
  with_case(seed, case => {
    for index in 1..case.releases.size {
      // A folder's owner is its position in this list.
      (before, folders) = (machine_tree(), machine_folders())
      main_host().run_function(() => {
        machine = io.Folder.open_to_edit("machine")
        for owner, folder in folders { file_details.set_metadata(machine, folder, user: owner) }
      })

      release = case.releases[index]
      upgrade_by_one_to(index)
      after = machine_tree()
      if after == before { continue }
      for entry in before {
        (path, some(contents)) = entry.cut_text(": ") else continue
        place = model_route(release, path)
        if not after.has("{place}: {contents}") { continue }
        (home, _) = place.cut_last('/')
        source = folders[owner_and_mode("machine/{home}").0]
        expect ["x.gc", "y.lc"].any(
          name => model_route(release, "{source}/{name}") == "{home}/{name}"
        )
      }

      succeed("rollback machine")
      for owner, folder in folders { expect owner_and_mode("machine/{folder}").0 == owner }
      upgrade_by_one_to(index)
    }
  })
}

test "a file's folder has the owner of one whose files belong there, until a rollback" (seed: u64)
    with scenarios {
  check_owners_follow_files(seed)
}

test "a file's folder has the right owner even if it also gets a subfolder from another"
    with scenarios {
  check_owners_follow_files(435251)
}

fn folder_access() -> Map<Text, Access> {
  Map.of(machine_folders(), folder => (folder, access_at("machine/{folder}")))
}

// Follows the changes: a new folder has the access of the first that's listed as its source, and a
// direct upgrade gives each folder what the stops do. Some of the release's folders are missing,
// and each folder has an owner and a mode of its own.
fn check_access_follows_changes(seed: u64) {
  with_case(seed, case => {
    var rng = random.new(seed)
    for folder, _ in folder_access() {
      for name in ["run", "run/raw", "run.gc", "run{rng.below(99)}", "run{rng.below(99)}.gc"] {
        if rng.below(6) == 0 {
          write_file("machine/{folder}/{name}/{rng.below(999)}.lc", "trace")
        }
      }

      if rng.below(3) > 0 { continue }
      _ = main_host()
        .run_function(() => io.Folder.open_to_edit("machine").remove_folder_if_empty(folder))
    }

    for number, folder in folder_access().keys() {
      set_access("machine/{folder}", Access {
        mode: 0o700 + rng.below(0o100),
        user: 1 + number,
        group: 100 + number,
      })
    }

    original = folder_access()
    if not is_recorded("--from 0") { return }
    direct = folder_access()
    succeed("rollback machine")
    expect folder_access() == original

    for index in 1..case.releases.size {
      before = folder_access()
      upgrade_by_one_to(index)
      for folder, found in folder_access() {
        first = case.releases[index].layout.changes.first_where(change => {
          before.has(change.source()) and change.destinations().has(folder)
        }) else continue

        // A subfolder may get there too, along with its parent.
        is_contested = before.any((other, _) => {
          model_route(case.releases[index], "{other}/") == "{folder}/"
            and case.releases[index].layout.changes.all(change => change.source() != other)
        })

        if not before.has(folder) and not is_contested { expect found == before[first.source()] }
      }
    }

    expect folder_access() == direct
  })
}

test "a new folder has the access of its first source, directly or release by release" (seed: u64)
    with scenarios {
  check_access_follows_changes(seed)
}

test "a default has the access of a file that it's said to replace, or else its folder's" (
  seed: u64,
) with scenarios {
  with_case(seed, renews_defaults: true, case => {
    var rng = random.new(seed), had = Map<Text, Access>(), programs = Set<Text>()
    for path, _ in case.original.files {
      had[path] = Access { mode: rng.below(0o10000), user: 1 + had.size, group: 100 + had.size }
      set_access("machine/{path}", had[path])
    }

    newest = case.releases[case.releases.size - 1]
    for path, _ in newest.factory {
      if rng.below(2) == 0 { continue }
      programs.add(path)
      set_access("releases/{newest.name()}/files/{path}", Access { mode: 0o755, user: 0, group: 0 })
    }

    (_, rows) = run_command("preview machine releases --from 0").stdout.cut_text("\n\n")
    var replaced = Map<Text, List<Access>>()
    for row in (rows else return).lines() {
      words = row[16..].words().list()
      if words[0] is not "add" | "replace" { continue }
      edit sources = replaced.get_or_insert(words[words.size - 1], [])
      if words[0] == "replace" { sources.push(had[words[1]]) }
    }

    succeed("upgrade machine releases --from 0")
    for path, sources in replaced {
      found = access_at("machine/{path}")
      models = if sources.is_empty() {
        [access_at("machine/{path.cut_last('/').0}")]
      } else {
        sources
      }

      expect models.any(model => {
        (found.user, found.group, found.mode & 0o7666)
          == (model.user, model.group, model.mode & 0o666)
      })

      is_program = programs.has(path.trim_suffix(".factory"))
      expect if is_program { (found.mode & 0o100) != 0 } else { (found.mode & 0o111) == 0 }
    }
  })
}
