// Reads a data folder. Nothing here writes, or follows a symbolic link.
import codec
import file_details
import io
import sha256
import system
import ./history { History }
import ./links { Link }
import ./paths
import ./release { Digest, copy_path, records_folder }
import ./tree { File, Tree, are_told_apart }

pub fn digest_of(folder: io.Folder, path: Str) -> Digest {
  file = folder.open(path)
  var hash = sha256.Sha256.new()
  file.fail_if_changed(() => file.read_with(chunk => hash.add(chunk)))
  codec.hex(hash.digest())
}

spec fn have_own_numbers(files: [File]) -> Bool {
  every j in 0..files.size {
    every i in 0..j {
      files[i].content is :hashed(_) or files[i].content != files[j].content
    }
  }
}

spec fn has_files_of(files: [File], entries: [io.Entry]) -> Bool {
  every entry in entries {
    entry.name == records_folder
      or entry.stat.kind is :folder
      or any file in files { file.path == entry.name }
  }
}

// Lists the folder. It only reads the files that `should_read` picks by their paths.
pub fn list(folder: io.Folder, should_read: fn(Str) -> Bool) -> Tree {
  claim never uses files except [files.read]
  claim if succeeds { are_told_apart(result.contents()) }

  // No file that the walk found is left out, and each checksum is that of the file at its path.
  claim if succeeds {
    any io.Folder.walk returned entries { has_files_of(result.files, entries) }
  }

  claim if succeeds {
    every file in result.files {
      if file.content is :hashed(digest) {
        any digest_of(_, path) returned found { path == file.path and found == digest }
      }
    }
  }

  var files = List<File>(), folders = List<Text>()
  walked = folder.walk("", path => path != records_folder)
  for number, entry in walked {
    invariant every file in files {
      if file.content is :unread(taken) | :link(taken) { taken < number }
    }

    invariant have_own_numbers(files) and has_files_of(files, walked[..number])

    path = entry.name
    if path == records_folder { continue }
    match entry.stat.kind {
      :folder => folders.push(path)
      :link => files.push(File { path, content: :link(number) })
      :file if should_read(path) => {
        files.push(File { path, content: :hashed(digest_of(folder, path)) })
      }
      else => files.push(File { path, content: :unread(number) })
    }
  }

  files.sort_by(file => file.path[..])
  prove have_own_numbers(files)
  Tree { files, folders: folders.sorted() }
}

// Lists the folder, and reads each file that could be a factory version. No change renames a file,
// so those are the ones that have the name of a factory file or its copy.
pub fn list_with_factory_files(folder: io.Folder, history: History) -> Tree {
  claim if succeeds { are_told_apart(result.contents()) }

  var names = Set<Text>()
  for release in history.releases {
    for path, _ in release.factory {
      name = paths.file_name(path)
      names.add(name)
      names.add(copy_path(name))
    }
  }

  list(folder, path => names.has(paths.file_name(path)))
}

// Reads the text of each of the tree's links, in the tree's order.
pub fn links_in(folder: io.Folder, tree: Tree) -> List<Link> {
  tree.files.filter(file => file.content is :link(_)).map(file => {
    Link {
      path: file.path,
      text: system.decode_file_name(file_details.link_target_in(folder, file.path)),
    }
  })
}
