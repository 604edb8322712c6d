// Turns a plan into a record, with all that's needed to carry it out. This changes nothing outside
// the new record.
import io
import ./access
import ./assignment { Step }
import ./kit { Kit }
import ./plan { Install, Plan }
import ./record { Changes, Folder, Item, Record }

fn item_for(step: Step) -> Item {
  if step.is_placed {
    return Item { before: step.file.path, after: step.destination }
  }

  :hashed(digest) = step.file.content else panic("only a file that was read is set aside")
  Item { before: step.file.path, digest }
}

fn copy_factory_file(folder: io.Folder, kit: Kit, target: Size, install: Install, slot: Str) {
  folder.save_with(slot, durable: false, fill: add => kit.read_file(target, install.path, add))
  is_program = kit.is_program(target, install.path)
  access.give(folder, slot, access.of(folder, install.model).for_file(is_program))
}

pub fn write_record(folder: io.Folder, kit: Kit, plan: Plan, preview: [Text]) -> Record {
  path = record.begin(folder)
  var items = plan.steps.filter(step => not step.stays()).map(item_for)
  for install in plan.installs {
    copy_factory_file(folder, kit, plan.target, install, record.new_file_slot(path, items.size))
    items.push(Item { after: install.path, digest: install.digest })
  }

  changes = Changes {
    release: kit.history.name(plan.target),
    items,
    old_folders: plan.old_folders.map(each => Folder {
      path: each,
      access: access.of(folder, each),
    }),
    new_folders: plan.new_folders.map(each => {
      Folder { path: each.path, access: access.of(folder, each.model) }
    }),
  }

  record.commit(folder, path, changes, preview)
}
