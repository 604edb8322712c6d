// The folder of releases that a technician brings along. It has a subfolder for each, which holds
// release.json, factory.sha256 and the factory files themselves, under files/.
import codec
import io
import sha256
import ./access
import ./history { History }
import ./release { Invalid, Release }

pub type Kit { folder: io.Folder, pub readonly history: History }

pub fn Kit.open(path: Path) -> Kit {
  folder = io.Folder.open_to_read(path)
  var releases = List<Release>()
  for entry in folder.list() {
    if entry.stat.kind is :file or entry.name.starts_with(".") { continue }
    description = folder.read("{entry.name}/release.json")
    listing = folder.read_text("{entry.name}/factory.sha256")
    parsed = release.parse(description, listing) catch e {
      fail Invalid { message: "{entry.name}/{e.message}" }
    }

    if parsed.name() != entry.name {
      fail Invalid { message: "the folder {entry.name} holds release {parsed.name()}" }
    }

    releases.push(parsed)
  }

  Kit { folder, history: History.of(releases) }
}

// A copy is read from the file that it's a copy of.
fn Kit.file_path(self, release: Size, path: Str) -> Text {
  "{@history.name(release)}/files/{@history.releases[release].original_of(path) else path}"
}

// Passes a factory file to `add` in pieces, and then fails if it isn't the one that's listed.
pub fn Kit.read_file(self, release: Size, path: Str, add: fn([u8]) fails io.Error) {
  var hash = sha256.Sha256.new()
  @folder.open(@file_path(release, path)).read_with(chunk => {
    hash.add(chunk)
    add(chunk)
  })

  if codec.hex(hash.digest()) != @history.releases[release].default_at(path) {
    fail Invalid { message: "{@file_path(release, path)} doesn't match its checksum" }
  }
}

pub fn Kit.check_file(self, release: Size, path: Str) {
  @read_file(release, path, _ => {})
}

// Only a release that's upgraded to needs its files. For the others, the list is enough.
pub fn Kit.has_files(self, release: Size) -> Bool {
  @folder.exists("{@history.name(release)}/files")
}

pub fn Kit.is_program(self, release: Size, path: Str) -> Bool {
  access.of(@folder, @file_path(release, path)).is_program()
}
