// Works out whether a rollback is safe, given what has happened in the folder since the upgrade.
import ./record { Changes }
import ./tree { Content, Tree, folders_holding }

pub type Obstacle =
  | edited(Text)      // The upgrade installed this file, and it has been edited since.
  | in_the_way(Text)  // Something new is where an old file or folder has to go.

pub data Forecast {
  obstacles: List<Obstacle>,

  // Files that have been deleted since the upgrade moved them, by their old paths.
  gone: List<Text>,

  // Files that were made since, in folders that the old layout doesn't have. They stay there.
  left_behind: List<Text>,
}

// Where an item is now: in the record, on the upgraded side, or still or again on the old side.
pub type Whereabouts = held | after | before

pub fn forecast(changes: Changes, whereabouts: [Whereabouts], tree: Tree) -> Forecast {
  require whereabouts.size == changes.items.size

  var staying = Map.of(tree.files, file => (file.path, file.content))
  var returning = changes.old_folders.map(folder => "{folder.path}/")
  var obstacles = List<Obstacle>(), gone = List<Text>()
  for index, item in changes.items {
    if whereabouts[index] is :before { continue }
    if whereabouts[index] is :after and item.after is some(path) {
      content = staying.swap_remove(path) else {
        if item.before is some(old_path) { gone.push(old_path) }
        continue
      }

      if item.digest is some(digest) and content != Content.hashed(digest) {
        obstacles.push(:edited(path))
      }
    }

    if item.before is some(old_path) { returning.push(old_path) }
  }

  made = Set.of(changes.new_folders.map(folder => folder.path))
  empty_folders = tree.empty_folders().filter(path => not made.has(path.trim_suffix("/")))
  occupied = folders_holding(staying.keys() + empty_folders)
  in_the_way = returning.filter(path => staying.has(path) or occupied.has(path))
    + folders_holding(returning).keys().filter(path => staying.has(path))

  Forecast {
    obstacles: obstacles + in_the_way.map(path => Obstacle.in_the_way(path)),
    gone,
    left_behind: staying.keys().filter(path => made.has_any(folders_holding([path]))).sorted(),
  }
}
