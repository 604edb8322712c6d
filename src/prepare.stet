// Turns a plan into a record, with all that's needed to run it. This changes nothing outside
// the new record.
import io
import ./access { Access }
import ./assignment { Step }
import ./carry
import ./history { History }
import ./kit { Kit }
import ./outcome { fate, is_customers, is_protected }
import ./plan { Install, NewFolder, Plan }
import ./record { Carry, Changes, Folder, Item, Origin, Record, Replacement }

fn item_for(step: Step) -> Item {
  require not step.stays()
  claim is_item_of_step(result, step)

  if step.is_placed {
    return Item { before: step.file.path, after: step.destination }
  }

  :hashed(digest) = step.file.content else panic("only a file that was read is set aside")
  Item { before: step.file.path, digest }
}

// A file that's placed is moved, and any other is set aside with its checksum.
pub spec fn is_item_of_step(item: Item, step: Step) -> Bool {
  not step.stays()
    and item.before == step.file.path
    and if step.is_placed {
      item.after == step.destination and item.digest is none
    } else {
      item.after is none and step.file.content is :hashed(digest) and item.digest == digest
    }
}

pub spec fn is_item_of_install(item: Item, install: Install) -> Bool {
  item.before is none and item.after == install.path and item.digest == install.digest
}

// Whether the items say all that the plan does to files, and nothing else.
pub spec fn are_items_of(items: [Item], plan: Plan) -> Bool {
  items.size == plan.steps.count(step => not step.stays()) + plan.installs.size
    and (every step in plan.steps {
      step.stays() or any item in items { is_item_of_step(item, step) }
    })
    and (every install in plan.installs {
      any item in items { is_item_of_install(item, install) }
    })
    and every item in items {
      (any step in plan.steps { is_item_of_step(item, step) })
        or any install in plan.installs { is_item_of_install(item, install) }
    }
}

// The installs come last, in order.
fn items_for(plan: Plan) -> List<Item> {
  claim are_items_of(result, plan)
  claim every index, item in result {
    place = index - (result.size - plan.installs.size)
    if place < 0 { item.before is not none } else { is_item_of_install(item, plan.installs[place]) }
  }

  plan.steps.filter(step => not step.stays()).map(item_for)
    + plan.installs.map(install => Item { after: install.path, digest: install.digest })
}

// Whether each calibration, measurement or other file of the customer's that's set aside is listed.
spec fn lists_merged(merged: Map<Text, Text>, history: History, plan: Plan) -> Bool {
  every step in plan.steps {
    step.is_placed
      or merged.has(step.file.path)
      or (step.file.layout <= plan.target < history.releases.size
        and not is_protected(history, step.file)
        and not is_customers(history, step.file, plan.target + 1))
  }
}

fn merged_files(history: History, plan: Plan) -> Map<Text, Text> {
  claim lists_merged(result, history, plan)

  var merged = Map<Text, Text>()
  for step in plan.steps {
    if not step.is_placed and fate(history, step.file, plan.target) is not :factory {
      merged[step.file.path] = step.destination
    }
  }

  merged
}

fn with_access(folder: io.Folder, wanted: [NewFolder]) -> List<Folder> {
  claim if succeeds {
    result.map(each => each.path) == wanted.map(each => each.path)
  }

  wanted.map(each => Folder { path: each.path, access: access.of(folder, each.donor) })
}

fn with_own_access(folder: io.Folder, existing: [Text]) -> List<Folder> {
  claim if succeeds { result.map(each => each.path) == existing }

  existing.map(path => Folder { path, access: access.of(folder, path) })
}

pub fn carry_for(folder: io.Folder, planned: carry.Plan) -> Carry {
  Carry {
    files: planned.files,
    exempt: planned.exempt,
    old_folders: with_access(folder, planned.to_make),
    new_folders: with_own_access(folder, planned.to_remove),
  }
}

fn access_for(folder: io.Folder, kit: Kit, target: Size, install: Install) -> Access {
  is_program = kit.is_program(target, install.path)
  old_default = install.replaces else return access.of(folder, install.donor).for_file(is_program)
  access.of(folder, old_default).for_replacement(is_program)
}

fn replacements_for(folder: io.Folder, kit: Kit, plan: Plan) -> List<Replacement> {
  plan.installs.filter(install => install.replaces is not none).map(install => {
    Replacement { path: install.path, access: access_for(folder, kit, plan.target, install) }
  })
}

fn copy_factory_file(folder: io.Folder, kit: Kit, target: Size, install: Install, slot: Str) {
  folder.save_with(slot, durable: false, fill: add => kit.read_file(target, install.path, add))
  access.give(folder, slot, access_for(folder, kit, target, install))
}

pub fn write_record(folder: io.Folder, kit: Kit, plan: Plan, preview: [Text]) -> Record {
  // **The record is the plan.** round_trip.stet shows where its items lead, in each direction.
  claim before record.commit(_, _, changes, _) {
    are_items_of(changes.items, plan)
      and (changes.merged is some(merged) and lists_merged(merged, kit.history, plan))
      and changes.reuse == plan.reuse
      and changes.old_folders.map(each => each.path) == plan.old_folders
      and changes.new_folders.map(each => each.path) == plan.new_folders.map(each => each.path)
  }

  // By then, each file that's to be installed is waiting in its item's slot.
  claim before record.commit(_, record_path, changes, _) {
    every index, item in changes.items {
      item.before is not none or any copy_factory_file(_, _, _, install, slot) returned _ {
        is_item_of_install(item, install) and slot == record.new_file_slot(record_path, index)
      }
    }
  }

  path = record.begin(folder)
  items = items_for(plan)
  first_install = items.size - plan.installs.size
  for index, install in plan.installs {
    invariant every done in first_install..first_install + index {
      any copy_factory_file(_, _, _, copied, filled) returned _ {
        is_item_of_install(items[done], copied) and filled == record.new_file_slot(path, done)
      }
    }

    slot = record.new_file_slot(path, first_install + index)
    copy_factory_file(folder, kit, plan.target, install, slot)
  }

  changes = Changes {
    release: kit.history.name(plan.target),
    items,
    old_folders: with_own_access(folder, plan.old_folders),
    new_folders: with_access(folder, plan.new_folders),
    reuse: plan.reuse,
    replacements: replacements_for(folder, kit, plan),
    origin: Origin {
      releases: copy kit.history.releases[..plan.target + 1],
      start: plan.start,
      kept: plan.kept,
    },
    merged: merged_files(kit.history, plan),
  }

  record.commit(folder, path, changes, preview)
}
