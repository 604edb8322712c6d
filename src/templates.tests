// Release 1 ships a template in a subfolder of cal, where release 0 has only calibrations.
import server/scenarios { CommandResult, run_command, write_file }
import ./machine { machine_tree, with_machine }
import ./samples { numbered }

// The machine has this version of cfg/u.ini, and a file that equals release 1's template.
fn with_template(settings: Str, scene: fn()) {
  releases = [
    numbered(0, "cal=calibration cfg", factory: "cfg/u.ini=v0"),
    numbered(1, "cal=calibration cal/t cfg", factory: "cfg/u.ini=v1 cal/t/a.cal=zero"),
    numbered(2, "cal=calibration cal/t cfg", factory: "cfg/u.ini=v2 cal/t/a.cal=one"),
  ]
  with_machine(releases, scene: () => {
    write_file("machine/cfg/u.ini", settings)
    write_file("machine/cal/t/a.cal", "zero")
    scene()
  })
}

test "a calibration that equals a later template isn't taken for it, whatever the target"
    with scenarios {
  with_template("v0", () => {
    original = machine_tree()
    expect run_command("upgrade machine releases --to {each(0..=2)}") == CommandResult {
      exit_code: 1,
      stderr: "relayout: cal/t/a.cal could be from release 0 or 1\nrelayout: if you know which "
        + "release's layout this is, give it to preview or upgrade with --from\n",
    }

    expect machine_tree() == original
  })
}

test "a file is a template if nothing points to the earlier release, or --from rules that out"
    with scenarios {
  (settings, option) = each(("v1", ""), ("v0", " --from 1"))
  with_template(settings, () => {
    plan = """
      Layout: release 1
      Plan: go straight to release 2, with the changes of 2 (0 folders to make, 0 to remove)

      default         replace  cal/t/a.cal
      default         replace  cfg/u.ini

      """
    expect run_command("preview machine releases{option}") == CommandResult { stdout: plan }
  })
}
