// Short ways to write releases and data folders in tests.
import ./history { History }
import ./layout { Change, Kind, Layout, Move, Part, Retire, Split }
import ./release { Release }
import ./tree { File, Tree, folders_holding }

pub fn move(folder: Str, to: Str) -> Change { :move(Move { folder, to }) }

pub fn retire(folder: Str) -> Change { :retire(Retire { folder }) }

pub fn split(folder: Str, parts: [(Str, Str)]) -> Change {
  :split(Split { folder, into: parts.map(((names, to)) => Part { names, to }) })
}

// Makes release `number`, which follows the one before. `folders` is like "cal=calibration misc",
// where a folder with no kind is `other`. `factory` is like "misc/a.ini=v1", where v1 stands for a
// checksum.
pub fn numbered(number: Int, folders: Str, changes: [Change] = [], factory: Str = "") -> Release {
  var layout = Layout { release: "{number}", folders: Map(), changes: copy changes }
  if number > 0 { layout.follows = "{number - 1}" }
  for word in folders.words() {
    (folder, kind) = word.cut('=')
    layout.folders[folder] = Kind.from_name(kind else "other") else panic("no such kind")
  }

  var files = Map<Text, Text>()
  for word in factory.words() {
    (path, digest) = word.cut('=')
    files[path] = digest else panic("a factory file needs a checksum")
  }

  Release { layout, factory: files }
}

// Makes it the first release, whatever its number.
pub fn as_first(take release: Release) -> Release {
  release.layout.follows = none
  release
}

// The name `data` is given up in release 1, and used for something else in release 2.
pub fn three_releases() -> History {
  History.of([
    numbered(
      0,
      "cal=calibration data=measurements methods=methods config macros",
      factory: "config/unit.ini=unit0 methods/blank.gc=blank0 macros/purge=purge0",
    ),
    numbered(
      1,
      "unit/cal=calibration results=measurements methods=methods methods/gc=methods config macros",
      [
        move("cal", "unit/cal"),
        move("data", "results"),
        split("methods", [("*.gc", "methods/gc")]),
      ],
      "config/unit.ini=unit1 methods/gc/blank.gc=blank0 macros/purge=purge0",
    ),
    numbered(
      2,
      "unit/cal=calibration results=measurements methods=methods methods/gc=methods data",
      [move("config", "data"), retire("macros")],
      "data/unit.ini=unit2 methods/gc/blank.gc=blank0 methods/gc/new.gc=new2",
    ),
  ])
}

// `listing` is like "cal/lamp=mine data/", where mine stands for a checksum, and data is an empty
// folder.
pub fn tree_of(listing: Str) -> Tree {
  var files = List<File>(), places = List<Text>()
  for word in listing.words() {
    (path, digest) = word.cut('=')
    places.push(path)
    if digest is some(text) { files.push(File { path, content: :hashed(text) }) }
  }

  Tree { files, folders: folders_holding(places).keys().sorted() }
}

pub fn with_link(listing: Str, link: Str) -> Tree {
  var tree = tree_of(listing)
  tree.files.push(File { path: link, content: :link(0) })
  tree
}
