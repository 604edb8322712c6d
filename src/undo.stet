// Works out whether a rollback is safe, given what has happened in the folder since the upgrade.
import ./derived { Lookback }
import ./record { Changes, Item }
import ./tree { Content, Tree, folders_holding }

pub type Obstacle =
  | edited(Text)      // The upgrade installed this file, and it has been edited since.
  | in_the_way(Text)  // Something new is where an old file or folder has to go.
  | linked(Text)      // This link has replaced a folder that the upgrade put files in.
  | stray(Text)       // This file is new, and is in a folder whose name the upgrade used again.

pub data Forecast {
  obstacles: List<Obstacle>,

  // Files that have been deleted since the upgrade moved them or set them aside, by their old
  // paths.
  gone: List<Text>,

  // Files that were made since, in folders that the old layout doesn't have. They stay there.
  left_behind: List<Text>,
}

// Where an item is now: in the record, on the upgraded side, or still or again on the old side.
pub type Whereabouts = held | after | before

// What happens on paper to the files that are in the folder now.
pub data Withdrawal {
  staying: Map<Text, Content>,
  returning: List<Text>,  // by their old paths
  edited: List<Text>,
  gone: List<Text>,
}

// Whether one of the items before `end` takes away the file at `path`.
spec fn is_withdrawn(items: [Item], whereabouts: [Whereabouts], end: Int, path: Text) -> Bool {
  require end <= items.size, items.size == whereabouts.size

  any index in 0..end { whereabouts[index] is :after and items[index].after == path }
}

// What this item takes away from the `found` files.
spec fn taken(
  items: [Item],
  whereabouts: [Whereabouts],
  found: Map<Text, Content>,
  index: Int,
) -> Content? {
  require 0 <= index < items.size, items.size == whereabouts.size

  path = try items[index].after
  if whereabouts[index] is not :after or is_withdrawn(items, whereabouts, index, path) {
    return none
  }

  found.get(path)
}

spec fn is_edit(item: Item, content: Content?) -> Bool {
  item.digest is some(digest) and content is not none and content != Content.hashed(digest)
}

// Whether the withdrawal lists what stays, is edited and returns, after the items before `end`.
spec fn accounts_for(
  items: [Item],
  whereabouts: [Whereabouts],
  found: Map<Text, Content>,
  end: Int,
  withdrawal: Withdrawal,
) -> Bool {
  require end <= items.size, items.size == whereabouts.size

  (every path, content in withdrawal.staying { found.get(path) == content })
    and (every path, _ in found {
      withdrawal.staying.has(path) or is_withdrawn(items, whereabouts, end, path)
    })
    and (every index in 0..end {
      if items[index].after is some(path)
          and is_edit(items[index], taken(items, whereabouts, found, index)) {
        withdrawal.edited.has(path)
      }
    })
    and every index in 0..end {
      if items[index].before is some(path)
          and (whereabouts[index] is :held or taken(items, whereabouts, found, index) is not none) {
        withdrawal.returning.has(path)
      }
    }
}

pub fn withdraw(
  items: [Item],
  whereabouts: [Whereabouts],
  take found: Map<Text, Content>,
) -> Withdrawal {
  require items.size == whereabouts.size
  claim accounts_for(items, whereabouts, old found, items.size, result)
  claim every path in result.edited {
    any item in items { item.after == path and item.digest is not none }
  }

  var made = Withdrawal { staying: found, returning: [], edited: [], gone: [] }
  for index, item in items {
    // The claim holds of the items so far.
    invariant accounts_for(items, whereabouts, old found, index, made)

    if whereabouts[index] is :before { continue }
    if whereabouts[index] is :after {
      // A file that was set aside can only be in the record.
      path = item.after else {
        if item.before is some(old_path) { made.gone.push(old_path) }
        continue
      }

      content = made.staying.swap_remove(path) else {
        if item.before is some(old_path) { made.gone.push(old_path) }
        continue
      }

      if item.digest is some(digest) and content != Content.hashed(digest) {
        made.edited.push(path)
      }
    }

    if item.before is some(old_path) { made.returning.push(old_path) }
  }

  made
}

// Links aren't followed, so the files behind one would look as if they'd been deleted.
pub fn hiding_links(
  items: [Item],
  whereabouts: [Whereabouts],
  staying: Map<Text, Content>,
) -> List<Text> {
  require items.size == whereabouts.size

  var placed = List<Text>()
  for index, item in items {
    if whereabouts[index] is :after and item.after is some(path) { placed.push(path) }
  }

  folders_holding(placed).keys().filter(path => staying.get(path) is some(:link(_)))
}

// A rollback that was stopped may have carried a file into a folder that the upgrade made.
fn returned_files(items: [Item], whereabouts: [Whereabouts]) -> Set<Text> {
  require items.size == whereabouts.size

  var returned = Set<Text>()
  for index, item in items {
    if whereabouts[index] is :before and item.before is some(path) { returned.add(path) }
  }

  returned
}

// `is_switched` says whether the reused folders may have taken on their new meaning.
pub fn forecast(
  changes: Changes,
  lookback: Lookback,
  whereabouts: [Whereabouts],
  tree: Tree,
  is_switched: Bool,
) -> Forecast {
  require whereabouts.size == changes.items.size

  // **An installed file that has been edited is an obstacle.**
  claim every index, item in changes.items {
    if item.after is some(path)
        and is_edit(item, taken(changes.items, whereabouts, tree.by_path(), index)) {
      result.obstacles.has(:edited(path))
    }
  }

  // **So is a newer file at a path to which an old one has to return.**
  claim every index, item in changes.items {
    is_returning = whereabouts[index] is :held
      or taken(changes.items, whereabouts, tree.by_path(), index) is not none
    if is_returning and item.before is some(path) and tree.by_path().has(path) {
      is_withdrawn(changes.items, whereabouts, changes.items.size, path)
        or result.obstacles.has(:in_the_way(path))
    }
  }

  withdrawal = withdraw(changes.items, whereabouts, tree.by_path())
  spec whole = withdrawal
  staying = withdrawal.staying
  returning = changes.old_folders.map(folder => "{folder.path}/") + withdrawal.returning
  made = Set.of(changes.folders_only_on(:after))
  empty_folders = tree.empty_folders().filter(path => not made.has(path.trim_suffix("/")))
  occupied = folders_holding(staying.keys() + empty_folders)
  in_the_way = returning.filter(path => staying.has(path) or occupied.has(path))
    + folders_holding(returning).keys().filter(path => staying.has(path))

  edits = withdrawal.edited.map(path => Obstacle.edited(path))
  blocks = in_the_way.map(path => Obstacle.in_the_way(path))
  links = hiding_links(changes.items, whereabouts, staying).map(path => Obstacle.linked(path))
  strays = staying.keys().filter(path => is_switched and lookback.is_stray(path))
  obstacles = links + edits + blocks + strays.map(path => Obstacle.stray(path))
  prove every path in whole.edited { obstacles.has(:edited(path)) }
  prove every path in whole.returning {
    if staying.has(path) { in_the_way.has(path) }
  }

  prove every path in in_the_way { obstacles.has(:in_the_way(path)) }
  returned = returned_files(changes.items, whereabouts)
  left_behind =
    staying.keys().filter(path => not returned.has(path) and made.has_any(folders_holding([path])))
  Forecast { obstacles, gone: withdrawal.gone, left_behind: left_behind.sorted() }
}
