import cli
import io
import system
import ./access
import ./commands
import ./failures { NoSuchRelease, Refused, Stopped }
import ./planning { UpgradeRequest }
import ./prepare
import ./record { Damaged }
import ./release { Invalid }
import ./report
import ./rolling_back { RollbackRequest }
import ./transfer
import ./undo

// **Nothing is overwritten.** These are the only ways in which the program changes the disk.
// Outside the records it makes folders, removes empty ones, sets permissions, and renames without
// replacing.
claim never uses files except [
  files.read,
  io.Folder.open_to_edit,
  io.Folder.lock,
  io.Folder.sync_all,
  io.Folder.make_folders,
  io.Folder.remove_folder_if_empty,
  io.Folder.rename_new,
  access.give,
  record.begin,
  record.commit,
  record.Record.enter,
  record.Record.save_carry,
  prepare.copy_factory_file,
  transfer.drop_second_names,
]

// **No rollback begins while something is in its way.**
claim before transfer.roll_back(_, _, _) {
  last undo.forecast returned forecast and forecast.obstacles.is_empty()
}

// Carries an instrument's data folder to a later release's layout.
type Command =
  | status(data: cli.File, releases: cli.File)  // say which layout the data folder is in
  | preview(data: cli.File, releases: cli.File, Options)  // show what an upgrade would do
  | upgrade(data: cli.File, releases: cli.File, Options)  // upgrade, and keep a rollback record
  | rollback(data: cli.File, RollbackOptions)  // undo the latest upgrade
  | releases(releases: cli.File)  // check a folder of releases, and list them in order

data Options {
  to: Text?,    // the release to upgrade to, if not the newest
  from: Text?,  // the release whose layout the folder is in, if that can't be worked out
  all: Bool,    // list each measurement, and each link that will break
}

data RollbackOptions {
  carry: Bool,    // also take new work back to the old layout
  preview: Bool,  // show what the rollback would do, and change nothing
  all: Bool,      // list each measurement that's carried
}

Command is cli.Cli
RollbackOptions is cli.Cli
Options is cli.Cli { to as "--to RELEASE", from as "--from RELEASE" }

fn Options.request(self) -> UpgradeRequest {
  UpgradeRequest { from: @from, to: @to, lists_all: @all }
}

fn RollbackOptions.request(self) -> RollbackRequest {
  RollbackRequest { carries: @carry, lists_all: @all }
}

fn run(command: Command) {
  match command {
    :status(data, releases) => commands.status(data.path(), releases.path())
    :preview(data, releases, options) => {
      commands.show_preview(data.path(), releases.path(), options.request())
    }
    :upgrade(data, releases, options) => {
      commands.upgrade(data.path(), releases.path(), options.request())
    }
    :rollback(data, options) => if options.preview {
      commands.preview_rollback(data.path(), options.request())
    } else {
      commands.rollback(data.path(), options.request())
    }
    :releases(releases) => commands.list_releases(releases.path())
  }
}

fn complain(exit_code: u8, lines: [Text]) -> u8 {
  for line in lines {
    _ = io.report(exit_code, "relayout: {system.unquoted_line(line)}")
  }

  exit_code
}

pub fn main() -> u8 {
  command = cli.read<Command>("relayout") catch e { return cli.report(e) }
  run(command) catch failure {
    return match failure {
      Refused(refused) => complain(1, refused.reasons)
      NoSuchRelease(unknown) => complain(2, [report.no_such_release_line(unknown.name)])
      Stopped(stopped) => {
        exit_code: u8 = if stopped.is_undone { 1 } else { 3 }
        complain(exit_code, stopped.reasons + [report.stopped_line(stopped.is_undone)])
      }
      Damaged(damaged) => complain(2, [report.damaged_line(damaged)])
      Invalid(invalid) => complain(2, [report.invalid_line(invalid)])
      io.Error(e) => complain(2, [e.unquoted()])
    }
  }

  0
}
