// Which folders an upgrade makes and removes.
import ./history { History }
import ./identify { EmptyFolder }
import ./paths { lies_in }
import ./release { Release }
import ./tree { folders_holding }

// Returns the folders that a new installation of this release has.
pub fn factory_folders(release: Release) -> Set<Text> {
  declared = release.layout.folders.map((folder, _) => "{folder}/")
  folders_holding(declared + release.factory.keys())
}

// Returns every folder of the upgraded tree, given its files' paths. The customer's empty folders
// move too, but a release's own are only there while a release has them.
pub fn upgraded_folders(
  history: History,
  files: [Text],
  empty_folders: [EmptyFolder],
  target: Size,
) -> Set<Text> {
  claim every folder: Text {
    if any file in files { lies_in(file, folder) } { result.has(folder) }
  }

  own = history.releases.map(factory_folders)
  var routed = List<Text>()
  for layout in 0..=target {
    routed = routed.map(path => history.releases[layout].layout.route(path))
    routed.append(
      empty_folders.filter(folder => folder.layout == layout).map(folder => folder.path)
    )
    routed.retain(path => not own[layout].has(path.trim_suffix("/")))
  }

  folders_holding(files + routed).union(own[target])
}
