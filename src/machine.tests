// Sets up and reads a simulated machine, whose data folder is machine/.
import codec
import file_details
import io
import json
import sha256
import system
import server/scenarios { CommandResult, main_host, run_command, write_file }
import ./access { Access }
import ./main
import ./release { Release }

const example = embed "../example/"

// Runs the scene on a copy of example/.
pub fn with_example(scene: fn()) {
  scenarios.run(main.main, autostart: false, files: example, scene)
}

// Runs the scene on a machine with these releases, and with what `write_files` makes of `listing`.
pub fn with_machine(releases: [Release], listing: Str = "", scene: fn()) {
  scenarios.run(main.main, autostart: false, () => {
    write_releases(releases)
    write_files(listing)
    scene()
  })
}

// `listing` has paths in machine/, and a folder's ends with a slash. Each file holds its own path.
pub fn write_files(listing: Str) {
  for path in listing.words() {
    if path.strip_suffix("/") is some(folder) {
      make_folder(folder)
    } else {
      write_file("machine/{path}", path)
    }
  }
}

pub fn succeed(arguments: Str) {
  result = run_command(arguments)
  expect result.stderr == "" and result.exit_code == 0
}

// Writes the releases to releases/. What stands for a factory file's checksum is its contents.
pub fn write_releases(releases: [Release]) {
  for release in releases {
    var listing = ""
    for path, contents in release.factory {
      write_file("releases/{release.name()}/files/{path}", contents)
      listing.add("{codec.hex(sha256.sha256(contents))}  {path}\n")
    }

    write_file("releases/{release.name()}/factory.sha256", listing)
    write_file("releases/{release.name()}/release.json", json.encode(release.layout))
  }
}

// Lists all that's in machine/ but the records: each folder, and each file with its contents.
pub fn machine_tree() -> List<Text> {
  main_host()
    .run_function(() => {
      entries = io.walk("machine", path => path != ".relayout").filter(it => it.name != ".relayout")
      entries.map(entry => {
        match entry.stat.kind {
          :folder => "{entry.name}/"
          :link => "{entry.name} (link)"
          else => "{entry.name}: {io.read_text(entry.path).trim()}"
        }
      })
    })
    .sorted()
}

// Lists the names and sizes of all that's in machine/, including the records.
fn names_and_sizes() -> List<(Text, Int)> {
  main_host().run_function(() => {
    io.walk("machine", _ => true).map(entry => (entry.name, Int(entry.stat.size)))
  })
}

// Runs a rollback, and expects that its preview changed nothing and foretold it.
pub fn roll_back_as_previewed(options: Str = "") -> CommandResult {
  before = names_and_sizes()
  preview = run_command("rollback machine --preview {options}")
  expect names_and_sizes() == before

  result = run_command("rollback machine {options}")
  expect preview
    == CommandResult { ..result, stdout: result.stdout.replace("Rolled back", "Would roll back") }
  result
}

// Expects that a rollback and its preview are refused with just this message, and change nothing.
pub fn expect_refused_rollback(options: Str, stderr: Str) {
  before = machine_tree()
  expect roll_back_as_previewed(options) == CommandResult { exit_code: 1, stderr }
  expect machine_tree() == before
}

// The refusal of a new file in a folder whose name is used again.
pub fn stray_line(path: Str) -> Text {
  "relayout: {path} is new, and its folder's name has another meaning in each layout: "
    + "move it out of there\n"
}

pub fn expect_stray(path: Str, options: Str = "") {
  expect_refused_rollback(options, stray_line(path))
}

// Expects that each of these contents is somewhere in machine/, if only in a record.
pub fn expect_somewhere(contents: [Text]) {
  found = main_host().run_function(() => {
    files = io.walk("machine", _ => true).filter(it => it.stat.kind is :file)
    files.map(it => io.read_text(it.path))
  })

  for each in contents { expect found.has(each) }
}

// Finishes or undoes whatever was interrupted, and expects that to outlast a power cut.
pub fn expect_recovery_to(tree: [Text], goes_forward: Bool) {
  if goes_forward {
    succeed("upgrade machine releases")
  } else {
    result = run_command("rollback machine")
    expect result.exit_code == 0 or result.stderr == "relayout: there's no upgrade to roll back\n"
  }

  scenarios.power_loss()
  expect machine_tree() == tree
}

pub fn owner_and_mode(path: Str) -> (Int, Int) {
  main_host().run_function(() => {
    found = file_details.metadata_in(io.Folder.open_to_read("."), path) else panic("no {path}")
    (found.user, found.mode)
  })
}

pub fn access_at(path: Str) -> Access {
  main_host().run_function(() => access.of(io.Folder.open_to_read("."), path))
}

pub fn set_access(path: Str, wanted: Access) {
  main_host().run_function(() => {
    top = io.Folder.open_to_edit(".")
    file_details.set_metadata(top, path, wanted.mode, user: wanted.user, group: wanted.group)
  })
}

pub fn make_folder(path: Str) {
  main_host().run_function(() => io.Folder.open_to_edit("machine").make_folders(path))
}

pub fn make_link(path: Str, text: Str) {
  main_host().run_function(() => {
    file_details.make_symlink(system.any_path(text), system.any_path("machine/{path}"))
  })
}

// Moves one of the machine's folders out, as if to a larger disk, and leaves a link in its place.
pub fn link_elsewhere(folder: Str) {
  main_host().run_function(() => {
    machine: Path = "machine"
    path = machine.inside(folder) else panic("{folder} isn't a path")
    io.rename(path, "/elsewhere")
    file_details.make_symlink("/elsewhere", path)
  })
}
