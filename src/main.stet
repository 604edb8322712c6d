import cli
import io
import system
import ./kit { Kit }
import ./release { Invalid }

// Carries an instrument's data folder to a later release's layout.
type Command =
  | releases(releases: cli.File)  // check a folder of releases, and list them in order

Command is cli.Cli

fn list_releases(path: Path) {
  kit = Kit.open(path)
  for release in kit.history.releases {
    changes = release.layout.changes.size.with_noun("change", "changes")
    files = release.factory.size.with_noun("factory file", "factory files")
    Console.print("{release.name()}: {changes}, {files}")
  }
}

fn run(command: Command) {
  match command {
    :releases(releases) => list_releases(releases.path())
  }
}

fn complain(exit_code: u8, message: Str) -> u8 {
  io.report(exit_code, "relayout: {system.unquoted_line(message)}")
}

fn main() -> u8 {
  command = cli.read<Command>("relayout") catch e { return cli.report(e) }
  run(command) catch failure {
    return match failure {
      Invalid(invalid) => complain(2, "the releases can't be used: {invalid.message}")
      io.Error(e) => complain(2, e.unquoted())
    }
  }

  0
}
