// The proof that a record's items lead to the upgraded files, and from those back to the old ones.
// This is about the moves on paper. transfer.stet has claims about the renames that make them.
import ./assignment { Step }
import ./plan { Plan, yields }
import ./prepare { are_items_of }
import ./record { Item, Side }
import ./tree { Content }

// What's at `path` once every item has left its place on one side, and taken the one on the other.
// An item with no place to leave comes from the record, and is the file that has its checksum.
pub spec fn after_moves(
  items: [Item],
  from: Side,
  to: Side,
  files: Map<Text, Content>,
  path: Text,
) -> Content? {
  if items.first_where(item => item.on(to) == path) is some(arriving) {
    if arriving.on(from) is some(source) { return files.get(source) }
    return Content.hashed(try arriving.digest)
  }

  if items.any(item => item.on(from) == path) { none } else { files.get(path) }
}

// Whether there's just one step for each of `files`, and no other.
pub spec fn start_from(steps: [Step], files: Map<Text, Content>) -> Bool {
  (every step in steps { files.get(step.file.path) == step.file.content })
    and (every path, _ in files {
      any step in steps { step.file.path == path }
    })
    and every j in 0..steps.size {
      every i in 0..j { steps[i].file.path != steps[j].file.path }
    }
}

// **There and back.** The moves give the plan's files, and undoing them gives the old ones.
pub proof fn rollback_undoes_upgrade(
  plan: Plan,
  items: [Item],
  original: Map<Text, Content>,
  upgraded: Map<Text, Content>,
  path: Text,
) {
  require start_from(plan.steps, original), yields(plan, upgraded), are_items_of(items, plan)
  claim after_moves(items, :before, :after, original, path) == upgraded.get(path)
  claim after_moves(items, :after, :before, upgraded, path) == original.get(path)
}
