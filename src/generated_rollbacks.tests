// Plain rollbacks of generated machines that have changed since their upgrade.
import io
import random
import server/scenarios { main_host, run_command, write_file }
import ./cases { file_entries, with_case }
import ./generators { pick }
import ./machine { link_elsewhere, machine_tree, succeed }

test "a rollback goes ahead just if each new file would still be in the right folder" (seed: u64)
    with scenarios {
  with_case(seed, case => {
    folders = case.after.filter(entry => entry.ends_with("/"))
    if case.before == case.after or folders.is_empty() { return }
    succeed("upgrade machine releases --from 0")

    var rng = random.new(seed)
    folder = pick(edit rng, folders)
    path = "{folder}new"
    write_file("machine/{path}", "mine")
    upgraded = machine_tree()
    result = run_command("rollback machine")
    if not case.reuses(folder) {
      expect result.exit_code == 0
      expect machine_tree().filter(entry => not entry.ends_with("/"))
        == (file_entries(case.original.files) + ["{path}: mine"]).sorted()
    } else {
      expect result.exit_code == 1 and result.stderr.starts_with("relayout: {path} is new")
      expect machine_tree() == upgraded
    }
  })
}

test "whichever folder has become a link, a rollback is refused or leaves nothing out" (seed: u64)
    with scenarios {
  with_case(seed, case => {
    folders = case.after.filter(entry => entry.ends_with("/"))
    if case.before == case.after or folders.is_empty() { return }
    succeed("upgrade machine releases --from 0")

    var rng = random.new(seed)
    linked = pick(edit rng, folders)
    link_elsewhere(linked.trim_suffix("/"))
    upgraded = machine_tree()
    result = run_command("rollback machine")
    if result.exit_code == 0 {
      // Only a file that the upgrade left alone may be behind the link.
      for entry in file_entries(case.original.files) {
        expect machine_tree().has(entry) or (entry.starts_with(linked) and case.after.has(entry))
      }
    } else {
      expect result.exit_code == 1 and machine_tree() == upgraded
      expect result.stderr.starts_with("relayout: {linked.trim_suffix("/")} is ")
    }
  })
}

test "whatever a record has lost but its list, each old file is put back or else named" (seed: u64)
    with scenarios {
  with_case(seed, case => {
    if case.before == case.after { return }
    succeed("upgrade machine releases --from 0")
    main_host().run_function(() => {
      var rng = random.new(seed)
      record = io.Folder.open_to_edit("machine/.relayout/1")
      for entry in record.walk("", _ => true) {
        if entry.name != "done.json" and rng.below(3) == 0 { record.remove_tree(entry.name) }
      }
    })

    result = run_command("rollback machine")
    expect result.exit_code == 0
    for path, contents in case.original.files {
      is_named = result.stdout.lines().any(line => line.starts_with("{path} can't be put back"))
      expect machine_tree().has("{path}: {contents}") != is_named
    }
  })
}
