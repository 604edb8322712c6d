// What each command does, from reading its folders to printing the result.
import io
import printf
import ./history { History }
import ./identify { Present }
import ./kit { Kit }
import ./report
import ./survey
import ./tree { Tree }

// The command won't go on until a person has dealt with these.
pub data Refused { reasons: List<Text> }

fn print(line: Str) { Console.print(printf.replace_control_chars(line)) }

pub fn list_releases(releases: Path) {
  kit = Kit.open(releases)
  for release in kit.history.releases {
    changes = release.layout.changes.size.with_noun("change", "changes")
    files = release.factory.size.with_noun("factory file", "factory files")
    print("{release.name()}: {changes}, {files}")
  }
}

fn find_layout(history: History, tree: Tree) -> Present {
  identify.identify(history, tree) catch unclear {
    fail Refused { reasons: report.unclear_lines(history, unclear) }
  }
}

pub fn status(data: Path, releases: Path) {
  // **Looking changes nothing.**
  claim never uses files except [files.read]

  kit = Kit.open(releases)
  folder = io.Folder.open_to_read(data)
  tree = survey.list_with_factory_files(folder, kit.history)
  print(report.layout_line(kit.history, find_layout(kit.history, tree)))
  print("Newest release: {kit.history.name(kit.history.newest())}")
}
