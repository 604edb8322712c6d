// Draws releases and data folders at random, for the tests that compare the program with the model.
import random { Rng }
import ./history { History }
import ./layout { Change, Kind }
import ./model { Folder }
import ./release { Release }
import ./samples { move, numbered, retire, split }

// There are few names and contents, so that files often meet and names are often used again.
const folder_names: List<Text> = ["a", "b", "c", "a/d", "e/f"]
pub const file_names: List<Text> = ["x.gc", "y.lc", "sub/x.gc"]
const contents: List<Text> = ["one", "two", "three"]

pub fn pick(edit rng: Rng, choices: [Text]) -> Text { choices[rng.below(choices.size)] }

fn random_release(edit rng: Rng, earlier: [Release], names: [Text]) -> Release {
  var changes = List<Change>()
  if earlier.last() is some(previous) {
    for folder in reverse previous.layout.folders.keys().sorted() {
      (first, second) = (pick(edit rng, names), pick(edit rng, names))
      match rng.below(6) {
        0 | 1 => changes.push(move(folder, first))
        2 => changes.push(split(folder, [("*.gc", first), ("*", second)]))
        3 => changes.push(retire(folder))
        else => {}
      }
    }
  }

  var release = numbered(earlier.size, "", changes)
  for folder in names {
    if rng.below(4) == 0 { continue }
    kind: Kind = if rng.below(4) == 0 { :calibration } else { :methods }
    release.layout.folders[folder] = kind
    if kind is :methods and rng.below(3) > 0 {
      release.factory["{folder}/{pick(edit rng, file_names)}"] = pick(edit rng, contents)
    }
  }

  release
}

// Whether the folder is, holds or is inside one that a change has applied to.
fn is_given_up(name: Str, releases: [Release]) -> Bool {
  sources = releases.flat_map(each => each.layout.changes.map(change => "{change.source()}/"))
  sources.any(source => source.starts_with("{name}/") or "{name}/".starts_with(source))
}

// Draws each release again until it's one that the program accepts.
pub fn random_history(edit rng: Rng, count: Int, reuses_names: Bool = true) -> History {
  var releases = List<Release>()
  while releases.size < count {
    names = folder_names.filter(name => reuses_names or not is_given_up(name, releases))
    release = random_release(edit rng, releases, names)
    if not reuses_names and release.layout.folders.any((name, _) => is_given_up(name, [release])) {
      continue
    }

    _ = History.of(releases + [release]) catch _ { continue }
    releases.push(release)
  }

  History.of(releases)
}

pub fn random_folder(edit rng: Rng, first: Release) -> Folder {
  var folder = Folder { files: first.factory, empty_folders: [] }
  for _ in 0..rng.below(5) {
    path = "{pick(edit rng, folder_names)}/{pick(edit rng, file_names)}"
    folder.files[path] = pick(edit rng, contents)
  }

  folder.empty_folders.push("{pick(edit rng, folder_names)}/spare/")
  folder
}

// Edits most of the defaults that some release ships, and often gives a copy's name to a file or a
// folder, of the customer's or a release's.
pub fn contest_copies(edit rng: Rng, edit releases: List<Release>, edit folder: Folder) {
  for path in Set.of(releases.flat_map(release => release.factory.keys())) {
    if rng.below(4) > 0 {
      folder.files[path] = "edit of {path.cut_last('/').1 else path}"
    }

    index = rng.below(releases.size)
    is_shipped = releases[index].factory.has(path)
    match rng.below(12) {
      0 => folder.files["{path}.factory"] = "mine"
      1 => folder.files["{path}.factory"] = pick(edit rng, contents)
      2 => folder.files["{path}.factory/notes"] = "mine"
      3 => folder.empty_folders.push("{path}.factory/spare/")
      4 if is_shipped => releases[index].factory["{path}.factory"] = pick(edit rng, contents)
      else => {}
    }
  }
}
