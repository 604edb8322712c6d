// Paths below the data folder, such as "methods/gc/blank.gc". They're plain text here, and only
// become real paths through an `io.Folder`, which can't be left.

// Returns whether `path` is one or more names joined by slashes, none of which is `.` or `..`.
pub fn is_valid(path: Str) -> Bool {
  not path.contains("\0") and path.split('/').all(name => name is not "" | "." | "..")
}

test is_valid {
  "methods/gc/blank.gc" => true
  ".hidden"             => true
  ""                    => false
  "/etc"                => false
  "methods/"            => false
  "methods/../.."       => false
}

// Whether `path` is "folder/" and then anything.
pub spec fn lies_in(path: [u8], folder: [u8]) -> Bool {
  folder.size < path.size and path[..folder.size] == folder and path[folder.size] == '/'
}

// Returns what follows "folder/" in `path`, or none if `path` isn't inside that folder.
pub fn below(path: Str, folder: Str) -> Text? {
  claim (result is not none) == lies_in(path, folder)
  claim if result is some(rest) { rest == path.bytes[folder.size + 1..] }

  rest = try path.strip_prefix(folder)
  try rest.strip_prefix("/")
}

test below {
  "cal/uv/lamp.cal", "cal"      => "uv/lamp.cal"
  "calibration/lamp.cal", "cal" => none
  "cal", "cal"                  => none
}

pub fn is_inside(path: Str, folder: Str) -> Bool {
  claim result == lies_in(path, folder)

  path.strip_prefix(folder) is some(rest) and rest.starts_with("/")
}

pub fn is_at_or_inside(path: Str, folder: Str) -> Bool { path == folder or is_inside(path, folder) }

// Returns the folders that `path` is in, from the innermost to the outermost.
pub fn folders_above(path: Str) -> List<Text> {
  claim every folder: Text { result.has(folder) == lies_in(path, folder) }
  claim every j in 0..result.size {
    every i in 0..j { result[i].size > result[j].size }
  }

  var folders = List<Text>(), rest = path
  while rest.cut_last('/') is (folder, some(_)) {
    invariant rest.size <= path.size and rest == path.bytes[..rest.size]
    invariant every each in folders { lies_in(path, each) and each.size >= rest.size }
    invariant every each: Text {
      if lies_in(path, each) and each.size >= rest.size { folders.has(each) }
    }

    folders.push(folder)
    rest = folder
  }

  folders
}

expect folders_above("a/b/c") == ["a/b", "a"]
expect folders_above("a").is_empty()

// What follows the last slash.
pub spec fn name_in(path: [u8]) -> [u8] {
  if path.find_last('/') is some(slash) { path[slash + 1..] } else { path }
}

pub fn file_name(path: Str) -> Str {
  claim result == name_in(path)

  (before, after) = path.cut_last('/')
  after else before
}
