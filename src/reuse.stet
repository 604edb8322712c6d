// The folders whose names an upgrade uses again, as when two swap names. A path in one of those
// means one thing before the upgrade and another after it.
import ./history { History }
import ./identify { Span }
import ./paths

// The innermost path that's listed decides. So a folder is only listed if it differs from its
// parent, and a file only if the upgrade leaves it in a reused folder.
pub data Reuse { is_reused: Map<Text, Bool> = Map() }

// Whether `path` is a reused folder, or is in one and wasn't left there by the upgrade.
pub fn Reuse.covers(self, path: Str) -> Bool {
  if @is_reused.is_empty() { return false }
  if @is_reused.get(path) is some(own) { return own }
  for folder in paths.folders_above(path) {
    if @is_reused.get(folder) is some(inherited) { return inherited }
  }

  false
}

// `folders` are those of the upgraded tree, and `staying` are the files that don't move.
pub fn Reuse.of(
  history: History,
  span: Span,
  target: Size,
  folders: [Text],
  staying: [Text],
) -> Reuse {
  var reuse = Reuse {}
  for folder in folders.sorted() {
    is_reused = is_vacated(history, span, target, "{folder}/")
    if is_reused != reuse.covers(folder) { reuse.is_reused[folder] = is_reused }
  }

  for path in staying {
    if reuse.covers(path) { reuse.is_reused[path] = false }
  }

  reuse
}

fn is_vacated(history: History, span: Span, target: Size, path: Str) -> Bool {
  for layout in span.oldest..=span.newest {
    if history.carry(path, layout, target) != path { return true }
  }

  false
}
