// Reads a data folder. Nothing here writes, or follows a symbolic link.
import codec
import io
import sha256
import ./history { History }
import ./paths
import ./release { Digest, records_folder }
import ./tree { File, Tree }

pub fn digest_of(folder: io.Folder, path: Str) -> Digest {
  file = folder.open(path)
  var hash = sha256.Sha256.new()
  file.fail_if_changed(() => file.read_with(chunk => hash.add(chunk)))
  codec.hex(hash.digest())
}

// Lists the folder. It only reads the files that `should_read` picks by their paths.
pub fn list(folder: io.Folder, should_read: fn(Str) -> Bool) -> Tree {
  claim never uses files except [files.read]

  var files = List<File>(), folders = List<Text>()
  for number, entry in folder.walk("", path => path != records_folder) {
    path = entry.name
    if path == records_folder { continue }
    match entry.stat.kind {
      :folder => folders.push(path)
      :link => files.push(File { path, content: :link(number) })
      :file if should_read(path) => {
        files.push(File { path, content: :hashed(digest_of(folder, path)) })
      }
      else => files.push(File { path, content: :unread(number) })
    }
  }

  Tree { files: files.sorted_by(file => file.path[..]), folders: folders.sorted() }
}

// Lists the folder, and reads each file that could be a factory version. No change renames a file,
// so those are the ones that have a factory file's name.
pub fn list_with_factory_files(folder: io.Folder, history: History) -> Tree {
  var names = Set<Text>()
  for release in history.releases {
    for path, _ in release.factory { names.add(paths.file_name(path)) }
  }

  list(folder, path => names.has(paths.file_name(path)))
}
