// A release as its maker describes it: a layout, and a list of factory files.
import json
import ./layout { Layout, retired_folder }
import ./paths { name_in }

// The program keeps its rollback records in this folder, inside the data folder.
pub const records_folder = ".relayout"

// Where the customer has a file at a factory file's path, the factory's version is put beside it,
// as a copy with this added to its name.
const copy_suffix = ".factory"

// Disks don't take longer names. An upgrade that tried one could be neither finished nor undone.
const most_name_bytes = 255

// A SHA-256 checksum, as 64 lower-case hex digits.
pub type Digest = Text

pub data Release { layout: Layout, factory: Map<Text, Digest> }

// A mistake in the releases, which their maker has to mend.
pub data Invalid { message: Text }

pub fn Release.name(self) -> Str { @layout.release }

pub spec fn is_copy_path(path: [u8], original: [u8]) -> Bool { path == original + ".factory" }

pub fn copy_path(path: Str) -> Text {
  claim is_copy_path(result, path)

  "{path}{copy_suffix}"
}

// Returns the factory file whose copy would be at `path`. The release's own files come first.
pub fn Release.original_of(self, path: Str) -> Text? {
  claim if result is some(found) { @factory.has(found) and is_copy_path(path, found) }
  claim if result is not none { not @factory.has(path) }
  claim every listed, _ in @factory {
    if is_copy_path(path, listed) and not @factory.has(path) and name_in(path).size <= 255 {
      result == listed
    }
  }

  original = try path.strip_suffix(copy_suffix)
  is_possible = not @factory.has(path) and paths.file_name(path).size <= most_name_bytes
  if is_possible and @factory.has(original) { original } else { none }
}

// Returns the checksum of the factory file at `path`, or of the copy that would be there.
pub fn Release.default_at(self, path: Str) -> Digest? { @factory.get(@original_of(path) else path) }

// Returns all that an upgrade to this release might install: its factory files, and their copies.
pub fn Release.defaults(self) -> Map<Text, Digest> {
  claim every path: Text { result.get(path) == @default_at(path) }

  var defaults = copy @factory
  for original, digest in @factory {
    invariant every path, listed in defaults { @default_at(path) == listed }
    invariant every path, _ in @factory { defaults.has(path) }
    invariant every path: Text {
      if @original_of(path) is some(done) and not _rest.has(done) { defaults.has(path) }
    }

    beside = copy_path(original)
    if @original_of(beside) is not none { defaults[beside] = digest }
  }

  defaults
}

fn is_usable(path: Str) -> Bool {
  paths.is_valid(path)
    and not paths.is_at_or_inside(path, retired_folder)
    and not paths.is_at_or_inside(path, records_folder)
}

// Reads a line that sha256sum wrote.
fn parse_checksum(line: Str) -> (Text, Digest)? {
  (digest, rest) = line.cut(' ')
  marked_path = try rest
  path = try (marked_path.strip_prefix(" ") else marked_path.strip_prefix("*"))
  if digest.size != 64 or digest.bytes.any(byte => byte.to_digit(16) is none) { return none }
  (path.trim_prefix("./"), digest.lower_ascii())
}

fn parse_factory(listing: Str) -> Map<Text, Digest> {
  var factory = Map<Text, Digest>()
  for index, line in listing.lines() {
    if line.is_blank() { continue }
    place = "factory.sha256, line {index + 1}"
    (path, digest) = parse_checksum(line)
      else fail Invalid { message: "{place}: expected a checksum, two spaces and a path" }

    if not is_usable(path) {
      fail Invalid { message: "{place}: {path} can't be used as a path" }
    }

    if factory.has(path) { fail Invalid { message: "{place}: {path} is listed twice" } }
    factory[path] = digest
  }

  factory
}

// Reads the contents of a release's release.json and factory.sha256.
pub fn parse(description: [u8], listing: Str) -> Release {
  layout = json.decode_strict<Layout>(description) catch e {
    fail Invalid { message: "release.json: {e}" }
  }

  // The name becomes that of a folder when something is retired.
  if not paths.is_valid(layout.release) or layout.release.has('/') {
    fail Invalid { message: "release.json: \"{layout.release}\" can't be a release's name" }
  }

  for folder, _ in layout.folders {
    if not is_usable(folder) {
      fail Invalid { message: "release.json: {folder} can't be used as a folder" }
    }
  }

  Release { layout, factory: parse_factory(listing) }
}

// Returns what's wrong with `next`'s changes as a way from `previous` to `next`, if anything.
pub fn mistake_between(previous: Layout, next: Layout) -> Text? {
  for index, change in next.changes {
    source = change.source()
    if not previous.folders.has(source) { return "{source} isn't a folder of {previous.release}" }
    for earlier in next.changes[..index] {
      if paths.is_at_or_inside(source, earlier.source()) {
        return "the change to {source} comes after another that covers it"
      }
    }

    for to in change.destinations() {
      if not next.folders.has(to) { return "{to} isn't among its folders" }
      if previous.protects("{source}/") and not next.protects("{to}/") {
        return "{to} would get calibration or measurement files, but isn't declared to hold them"
      }
    }
  }

  for folder, kind in previous.folders {
    routed = next.route("{folder}/")
    if routed == "{folder}/" and not next.folders.has(folder) {
      return "it doesn't say what becomes of all that's in {folder}"
    }

    if kind.is_protected and not next.protects(routed) {
      return "{folder} would stop being a calibration or measurement folder"
    }
  }

  none
}
