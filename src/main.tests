// These tests run the real main on a simulated machine, which starts with a copy of example/.
import server/scenarios { CommandResult, run_command, write_file }

const example = embed "../example/"

fn with_example(scene: fn()) { scenarios.run(main, autostart: false, files: example, scene) }

test "releases lists them in order" with scenarios {
  with_example(() => {
    listing = """
      1.0: 0 changes, 5 factory files
      2.0: 3 changes, 5 factory files
      3.0: 2 changes, 5 factory files

      """
    expect run_command("releases releases") == CommandResult { stdout: listing }
  })
}

test "a mistake in a release names its file" with scenarios {
  with_example(() => {
    write_file("releases/2.0/factory.sha256", "oops\n")
    expect run_command("releases releases") == CommandResult {
      exit_code: 2,
      stderr: "relayout: the releases can't be used: 2.0/factory.sha256, line 1: "
        + "expected a checksum, two spaces and a path\n",
    }
  })
}

test "a folder of releases that isn't there is reported" with scenarios {
  with_example(() => {
    expect run_command("releases usb")
      == CommandResult { exit_code: 2, stderr: "relayout: usb: no such file or folder\n" }
  })
}

test "status names the layout" with scenarios {
  with_example(() => {
    expect run_command("status machine releases")
      == CommandResult { stdout: "Layout: release 1.0\nNewest release: 3.0\n" }

    write_file("machine/results/run-003/trace.raw", "moved by an installer that then stopped")
    expect run_command("status machine releases").stdout
      == "Layout: halfway between releases 1.0 and 2.0\nNewest release: 3.0\n"
  })
}

test "status refuses some other folder" with scenarios {
  with_example(() => {
    write_file("photos/cat.png", "")
    result = run_command("status photos releases")
    expect result.exit_code == 1 and result.stderr.contains("none of the folders")
  })
}
