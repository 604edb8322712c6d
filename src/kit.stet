// The folder of releases that a technician brings along. It has a subfolder for each, which holds
// release.json, factory.sha256 and the factory files themselves, under files/.
import io
import ./history { History }
import ./release { Invalid, Release }

pub type Kit { folder: io.Folder, pub readonly history: History }

pub fn Kit.open(path: Path) -> Kit {
  folder = io.Folder.open_to_read(path)
  var releases = List<Release>()
  for entry in folder.list() {
    if entry.stat.kind is :file or entry.name.starts_with(".") { continue }
    description = folder.read("{entry.name}/release.json")
    listing = folder.read_text("{entry.name}/factory.sha256")
    parsed = release.parse(description, listing) catch e {
      fail Invalid { message: "{entry.name}/{e.message}" }
    }

    if parsed.name() != entry.name {
      fail Invalid { message: "the folder {entry.name} holds release {parsed.name()}" }
    }

    releases.push(parsed)
  }

  Kit { folder, history: History.of(releases) }
}
