// What's in a data folder, as plain values.
import ./paths { lies_in }
import ./release { Digest }

// Equal contents mean equal bytes. Measurements can be huge, and a rename doesn't touch their
// bytes, so a file is only read when a decision depends on it. Until then it has a number of its
// own, as a symbolic link always does.
pub type Content =
  | hashed(Digest)
  | unread(Int)
  | link(Int)
  | no_default  // No tree has this. It's for following a path on paper, whatever is there.

// Whether only files that were read can count as identical.
pub spec fn are_told_apart(contents: [Content]) -> Bool {
  every i in 0..contents.size {
    every j in 0..contents.size {
      i == j or contents[i] is :hashed(_) or contents[i] != contents[j]
    }
  }
}

pub data File { path: Text, content: Content }
pub data Tree { files: List<File>, folders: List<Text> }

pub spec fn Tree.contents(self) -> [Content] { @files.map(file => file.content) }

pub fn Tree.by_path(self) -> Map<Text, Content> {
  claim every file in @files { result.has(file.path) }
  claim every path, content in result { @files.has(File { path, content }) }

  var found = Map<Text, Content>()
  for file in @files { found[file.path] = file.content }
  found
}

// Returns every folder that one of `places` is in.
pub fn folders_holding(places: [Text]) -> Set<Text> {
  claim every folder: Text {
    result.has(folder) == any place in places { lies_in(place, folder) }
  }

  var folders = Set<Text>()
  for place in places { folders.extend(paths.folders_above(place)) }
  folders
}

// Returns the paths of the empty folders. Each ends with a slash, so that it counts as being inside
// itself, and is routed as a file there would be.
pub fn Tree.empty_folders(self) -> List<Text> {
  occupied = folders_holding(@files.map(file => file.path) + @folders)
  @folders.filter(folder => not occupied.has(folder)).map(folder => "{folder}/")
}

test "a folder that holds an empty one isn't empty itself" {
  tree = Tree { files: [File { path: "a/x", content: :unread(0) }], folders: ["a", "b", "b/c"] }
  expect tree.empty_folders() == ["b/c/"]
}
