// Warns of what couldn't be given its owner and permissions, once the files have been moved.
import io
import ./access
import ./output
import ./record { Folder, Replacement }
import ./report

fn warn_about_access(different: [Text], noun: Str) {
  first = different.first() else return
  output.warn(report.access_warning(different.size, noun, first))
}

pub fn warn_about_folders(folder: io.Folder, made: [Folder]) {
  // The work is done by now, so a folder that can't be looked at is only a reason to warn.
  different = made.filter(each => (access.of(folder, each.path) != each.access) catch _ { true })
  warn_about_access(different.map(each => each.path), "folder")
}

pub fn warn_about_defaults(folder: io.Folder, installed: [Replacement]) {
  // Some disks call every file a program, and that doesn't keep anyone from writing.
  different = installed.filter(each => {
    (access.of(folder, each.path).for_file(false) != each.access.for_file(false)) catch _ { true }
  })

  warn_about_access(different.map(each => each.path), "file")
}
