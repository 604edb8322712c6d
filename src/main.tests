// These tests run the real main on a simulated machine, which starts with a copy of example/.
import server/scenarios { CommandResult, run_command, write_file }

const example = embed "../example/"

fn with_example(scene: fn()) { scenarios.run(main, autostart: false, files: example, scene) }

test "releases lists them in order" with scenarios {
  with_example(() => {
    listing = """
      1.0: 0 changes, 5 factory files
      2.0: 3 changes, 5 factory files
      3.0: 2 changes, 5 factory files

      """
    expect run_command("releases releases") == CommandResult { stdout: listing }
  })
}

test "a mistake in a release names its file" with scenarios {
  with_example(() => {
    write_file("releases/2.0/factory.sha256", "oops\n")
    expect run_command("releases releases") == CommandResult {
      exit_code: 2,
      stderr: "relayout: the releases can't be used: 2.0/factory.sha256, line 1: "
        + "expected a checksum, two spaces and a path\n",
    }
  })
}

test "a folder of releases that isn't there is reported" with scenarios {
  with_example(() => {
    expect run_command("releases usb")
      == CommandResult { exit_code: 2, stderr: "relayout: usb: no such file or folder\n" }
  })
}

test "status names the layout" with scenarios {
  with_example(() => {
    expect run_command("status machine releases")
      == CommandResult { stdout: "Layout: release 1.0\nNewest release: 3.0\n" }

    write_file("machine/results/run-003/trace.raw", "moved by an installer that then stopped")
    expect run_command("status machine releases").stdout
      == "Layout: halfway between releases 1.0 and 2.0\nNewest release: 3.0\n"
  })
}

test "status refuses some other folder" with scenarios {
  with_example(() => {
    write_file("photos/cat.png", "")
    result = run_command("status photos releases")
    expect result.exit_code == 1 and result.stderr.contains("none of the folders")
  })
}

const example_plan = """
  Layout: release 1.0
  Plan: go straight to release 3.0, with the changes of 2.0, 3.0 (12 folders to make, 6 to remove)

  calibration     move     cal/detector.cal -> instrument/calibration/detector.cal
  measurement     move     data/ -> results/ (2 files)
  default         replace  config/unit.ini -> instrument/settings/unit.ini
  default         remove   macros/purge.mac
  default         move     methods/blank.gc -> methods/gc/blank.gc
  default         add      methods/lc/sugars.lc
  default         replace  methods/solvents.gc -> methods/gc/solvents.gc
  edited method   move     methods/caffeine.lc -> methods/lc/caffeine.lc (instead of 3.0's version)
  own method      move     methods/kirsch.gc -> methods/gc/kirsch.gc
  own file        retire   macros/night.mac -> retired/3.0/macros/night.mac

  """

test "preview says what happens to each file" with scenarios {
  with_example(() => {
    expect run_command("preview machine releases") == CommandResult { stdout: example_plan }
    expect run_command("preview machine releases --all --to 2.0").stdout
      .contains("measurement     move     data/run-002/trace.raw -> results/run-002/trace.raw\n")
    expect run_command("preview machine releases --to 1.0").stdout
      == "Layout: release 1.0\nNothing to do for release 1.0.\n"
  })
}

test "a copy that an installer left behind is merged, unless it differs" with scenarios {
  with_example(() => {
    write_file("machine/instrument/calibration/detector.cal", "gain=1.0473\n")
    expect run_command("preview machine releases").stdout
      .contains("calibration     merge    cal/detector.cal -> ")

    write_file("machine/instrument/calibration/detector.cal", "gain=1.")
    expect run_command("preview machine releases") == CommandResult {
      exit_code: 1,
      stderr: "relayout: cal/detector.cal and instrument/calibration/detector.cal differ, and both "
        + "belong at instrument/calibration/detector.cal: rename one of them\n",
    }
  })
}

test "the target has to be a release, and not an earlier one" with scenarios {
  with_example(() => {
    expect run_command("preview machine releases --to 9")
      == CommandResult { exit_code: 2, stderr: "relayout: there's no release 9\n" }
    expect run_command("preview machine releases --from 2.0 --to 1.0") == CommandResult {
      exit_code: 1,
      stderr: "relayout: this folder has files of release 2.0, so it's past 1.0\n",
    }
  })
}
