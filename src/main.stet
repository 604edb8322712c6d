import cli
import io
import system
import ./commands { Refused }
import ./release { Invalid }

// Carries an instrument's data folder to a later release's layout.
type Command =
  | status(data: cli.File, releases: cli.File)  // say which layout the data folder is in
  | releases(releases: cli.File)  // check a folder of releases, and list them in order

Command is cli.Cli

fn run(command: Command) {
  match command {
    :status(data, releases) => commands.status(data.path(), releases.path())
    :releases(releases) => commands.list_releases(releases.path())
  }
}

fn complain(exit_code: u8, lines: [Text]) -> u8 {
  for line in lines {
    _ = io.report(exit_code, "relayout: {system.unquoted_line(line)}")
  }

  exit_code
}

fn main() -> u8 {
  command = cli.read<Command>("relayout") catch e { return cli.report(e) }
  run(command) catch failure {
    return match failure {
      Refused(refused) => complain(1, refused.reasons)
      Invalid(invalid) => complain(2, ["the releases can't be used: {invalid.message}"])
      io.Error(e) => complain(2, [e.unquoted()])
    }
  }

  0
}
