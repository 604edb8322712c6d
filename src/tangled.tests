// Kills and disk failures, in an upgrade where most paths mean one thing before and another after.
import file_details
import io
import server/scenarios { main_host, read_file, remove_file, run_command, write_file }
import ./machine {
  expect_recovery_to, expect_somewhere, expect_stray, machine_tree, owner_and_mode,
  roll_back_as_previewed, stray_line, succeed, with_machine,
}
import ./release { Release }
import ./samples { move, numbered }
import ./stops { kill_anywhere }

// In release 1, uv and ir swap names, and spare is merged into the new ir. The file `unit` becomes
// a folder. Release 2 uses the name `data` again for a folder, and `spare` for a file.
fn tangled_releases() -> List<Release> {
  lamps = "uv=calibration ir=calibration"
  [
    numbered(0, "{lamps} spare=calibration data=measurements", factory: "unit=v0"),
    numbered(
      1,
      "{lamps} results=measurements unit",
      [move("uv", "ir"), move("ir", "uv"), move("spare", "ir"), move("data", "results")],
      "unit/run=v1",
    ),
    numbered(
      2,
      "{lamps} results=measurements data",
      [move("unit", "data")],
      "data/run=v2 spare=v2",
    ),
  ]
}

const original_tree: List<Text> = [
  "data/",
  "data/run: trace",
  "ir/",
  "ir/lamp: gain 2",
  "ir/old (link)",
  "spare/",
  "spare/lamp: gain 1",
  "unit: v0",
  "uv/",
  "uv/lamp: gain 1",
  "uv/old/",
  "uv/old/1/",
  "uv/old/1/lamp: gain 3",
]

const upgraded_tree: List<Text> = [
  "data/",
  "data/run: v2",
  "ir/",
  "ir/lamp: gain 1",
  "ir/old/",
  "ir/old/1/",
  "ir/old/1/lamp: gain 3",
  "results/",
  "results/run: trace",
  "spare: v2",
  "uv/",
  "uv/lamp: gain 2",
  "uv/old (link)",
]

fn with_tangle(scene: fn()) {
  with_machine(tangled_releases(), scene: () => {
    for entry in original_tree {
      if entry.cut_text(": ") is (path, some(contents)) { write_file("machine/{path}", contents) }
    }

    main_host().run_function(() => {
      file_details.make_symlink("lamp", "machine/ir/old")
      io.sync("machine/ir")
    })

    has_exclusive_renames = each(true, false)
    main_host().edit_disk(disk => disk.supports_new_renames = has_exclusive_renames)
    scene()
  })
}

fn expect_recovery(goes_forward: Bool) {
  expect_somewhere(["trace", "gain 1", "gain 2", "gain 3"])
  expect_recovery_to(if goes_forward { upgraded_tree } else { original_tree }, goes_forward)
}

test "whatever fails while names are swapped, the upgrade can be finished or undone"
    with scenarios {
  set_time_limit(300s)
  with_tangle(() => {
    goes_forward = each(true, false)
    result = simulate(() => run_command("upgrade machine releases"))
    if result.exit_code == 0 { expect machine_tree() == upgraded_tree }
    if result.exit_code is 1 | 2 { expect machine_tree() == original_tree }
    expect_recovery(goes_forward)
  })
}

test "whatever fails while names are swapped back, the rollback can be finished or upgraded again"
    with scenarios {
  set_time_limit(300s)
  with_tangle(() => {
    goes_forward = each(true, false)
    succeed("upgrade machine releases")
    result = simulate(() => run_command("rollback machine"))
    if result.exit_code == 0 { expect machine_tree() == original_tree }
    expect_recovery(goes_forward)
  })
}

test "a rollback doesn't leave a new calibration in the other lamp's folder" with scenarios {
  with_tangle(() => {
    succeed("upgrade machine releases")
    write_file("machine/ir/new", "gain 4")
    expect_stray("ir/new")
    expect machine_tree() == (upgraded_tree + ["ir/new: gain 4"]).sorted()

    remove_file("machine/ir/new")
    expect_recovery_to(original_tree, false)
  })
}

test "a stopped upgrade doesn't leave a new calibration in the other lamp's folder" with scenarios {
  set_time_limit(300s)
  with_tangle(() => {
    kill_anywhere("upgrade machine releases", step: 10)
    status = run_command("status machine releases")
    if not status.stdout.starts_with("Layout: the upgrade to") { return }

    write_file("machine/ir/new", "gain 4")
    result = run_command("upgrade machine releases")
    expect result.exit_code is 1 | 3 and result.stderr.starts_with(stray_line("ir/new"))
    expect read_file("machine/ir/new") == "gain 4"

    remove_file("machine/ir/new")
    expect_recovery_to(upgraded_tree, true)
  })
}

test "wherever a rollback was killed, the next one does as its preview says" with scenarios {
  set_time_limit(300s)
  with_tangle(() => {
    succeed("upgrade machine releases")
    kill_anywhere("rollback machine", step: 1)
    _ = roll_back_as_previewed()
    expect machine_tree() == original_tree
  })
}

test "folders that swap names swap their owners and permissions too" with scenarios {
  with_tangle(() => {
    main_host().run_function(() => {
      file_details.chmod("machine/ir", 0o700)
      file_details.chown("machine/ir", 1000, 1000)
    })

    (private, open) = (owner_and_mode("machine/ir"), owner_and_mode("machine/spare"))
    succeed("upgrade machine releases")
    expect owner_and_mode("machine/uv") == private and owner_and_mode("machine/ir") == open
    succeed("rollback machine")
    expect owner_and_mode("machine/ir") == private and owner_and_mode("machine/uv") == open
  })
}
