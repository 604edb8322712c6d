// Owners and permissions, which new files and folders take over from old ones.
import file_details
import io

type Mode = Int where 0 <= it <= 0o7777
type Id = Int where 0 <= it < 0xffff_ffff

pub data Access { mode: Mode, user: Id, group: Id }

// "" is the folder itself.
pub fn of(folder: io.Folder, path: Str) -> Access {
  found = file_details.metadata_in(folder, path) else fail folder.error(path, :missing)
  Access { mode: found.mode, user: found.user, group: found.group }
}

// Returns the access for a file in a folder that has this one.
pub fn Access.for_file(self, is_program: Bool) -> Access {
  Access { ..self, mode: @mode & (if is_program { 0o777 } else { 0o666 }) }
}

// Returns the access for a file that replaces one that has this. If only the new one is a program,
// its owner and whoever may read it may run it.
pub fn Access.for_replacement(self, is_program: Bool) -> Access {
  if not is_program or @is_program() { return @for_file(is_program) }
  Access { ..self, mode: (@mode & 0o666) | ((@mode & 0o444) >> 2) | 0o100 }
}

test "a replacement is a program just if the factory's file is" {
  (before, is_program, after) =
    each((0o600, false, 0o600), (0o4775, false, 0o664), (0o640, true, 0o750), (0o4744, true, 0o744))
  expect Access { mode: before, user: 1, group: 2 }.for_replacement(is_program)
    == Access { mode: after, user: 1, group: 2 }
}

pub fn Access.is_program(self) -> Bool { (@mode & 0o100) != 0 }

fn if_allowed(change: fn() fails io.Error) {
  change() catch e {
    if e.reason is not :denied | :unsupported { fail e }
  }
}

// Sets as much as this user and this disk allow. Only root can give a file away, and a disk such as
// a FAT one has no owners at all, so `of` tells whether it worked.
pub fn give(folder: io.Folder, path: Str, access: Access) {
  if of(folder, path) == access { return }
  if_allowed(() => file_details.set_metadata(folder, path, user: access.user))
  if_allowed(() => file_details.set_metadata(folder, path, group: access.group))
  if_allowed(() => file_details.set_metadata(folder, path, mode: access.mode))
}
