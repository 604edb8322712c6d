// The words that the technician reads. Only the line for each file is worded in preview.stet, and a
// mistake in the releases or a record where it's found.
import ./carry
import ./derived { Lookback, Merge }
import ./history { History }
import ./identify { Ambiguity, Present, Span, Unclear }
import ./links { Link }
import ./outcome { Conflict }
import ./plan { Plan }
import ./preview
import ./record { Damaged, Record }
import ./release { Invalid }
import ./undo { Forecast, Obstacle }

pub const busy_line = "another run of relayout is using this folder"

// `has_files` is false if only the list of its factory files is there.
pub fn release_line(history: History, index: Size, has_files: Bool) -> Text {
  release = history.releases[index]
  changes = release.layout.changes.size.with_noun("change", "changes")
  files = release.factory.size.with_noun("factory file", "factory files")
  "{release.name()}: {changes}, {files}{if has_files { "" } else { " (only listed)" }}"
}

pub fn newest_line(history: History) -> Text { "Newest release: {history.name(history.newest())}" }

pub fn no_such_release_line(name: Str) -> Text { "there's no release {name}" }

pub fn invalid_line(invalid: Invalid) -> Text { "the releases can't be used: {invalid.message}" }

pub fn damaged_line(damaged: Damaged) -> Text {
  "the record {damaged.path} is damaged: {damaged.problem}"
}

fn span_name(history: History, span: Span) -> Text {
  if span.oldest == span.newest { return "release {history.name(span.oldest)}" }
  "halfway between releases {history.name(span.oldest)} and {history.name(span.newest)}"
}

fn ambiguity_line(history: History, ambiguity: Ambiguity) -> Text {
  (older, newer) = (history.name(ambiguity.older), history.name(ambiguity.newer))
  "{ambiguity.path} could be from release {older} or {newer}"
}

pub fn layout_lines(history: History, present: Present) -> List<Text> {
  names = ([present.span] + present.alternatives).map(span => span_name(history, span))
  var lines: List<Text> = ["Layout: {names.join(", or ")}"]
  if present.doubts.first() is some(first) {
    count = present.doubts.size.with_noun("file", "files")
    lines.push(
      "Check: if an installer stopped halfway, that may be wrong for {count}: "
        + ambiguity_line(history, first)
    )
  }

  for link in present.old_links {
    lines.push(
      "Check: {link.path} is a link, and release {history.name(link.release)} moved what was there: "
        + "see that no files were left behind it"
    )
  }

  lines
}

const from_advice =
  "if you know which release's layout this is, give it to preview or upgrade with --from"

pub fn unclear_lines(history: History, unclear: Unclear) -> List<Text> {
  var lines: List<Text> = match unclear {
    :not_a_data_folder => ["this folder has none of the folders or factory files of any release"]
    :ambiguous(ambiguities) => ambiguities.map(each => ambiguity_line(history, each))
  }

  lines.push(from_advice)
  lines
}

pub fn lacking_release_line(recorded: Str) -> Text {
  "this folder has been upgraded to release {recorded}, which these releases lack"
}

pub fn past_from_line(history: History, recorded: Size, from: Size) -> Text {
  (newer, older) = (history.name(recorded), history.name(from))
  "this folder has been upgraded to release {newer}, so it's past {older}"
}

pub fn past_target_lines(
  history: History,
  found: Size,
  target: Size,
  may_from_help: Bool,
) -> List<Text> {
  (newer, older) = (history.name(found), history.name(target))
  var lines: List<Text> = ["this folder has files of release {newer}, so it's past {older}"]
  if may_from_help { lines.push(from_advice) }
  lines
}

const most_links_named = 10

pub fn link_lines(broken: [Link], lists_all: Bool) -> List<Text> {
  named = if lists_all { broken } else { broken.first_items(most_links_named) }
  var lines = named.map(link => {
    "Check: {link.path} is a link to {link.text}, and the upgrade will break it"
  })

  rest = broken.size - named.size
  if rest > 0 {
    lines.push("Check: {rest.with_noun("more link", "more links")} will break")
  }

  lines
}

pub fn plan_line(history: History, present: Present, plan: Plan) -> Text {
  target = history.name(plan.target)
  passed =
    history.releases[present.span.oldest + 1..plan.target + 1].map(each => each.layout.release)
  old_folders = Set.of(plan.old_folders)
  kept = plan.new_folders.count(folder => old_folders.has(folder.path))
  folders = "{(plan.new_folders.size - kept).with_noun("folder", "folders")} to make"
    + ", {plan.old_folders.size - kept} to remove"
  if passed.is_empty() { return "Plan: complete release {target} ({folders})" }
  "Plan: go straight to release {target}, with the changes of {passed.join(", ")} ({folders})"
}

pub fn nothing_to_do_line(history: History, plan: Plan) -> Text {
  "Nothing to do for release {history.name(plan.target)}."
}

pub fn conflict_line(history: History, conflict: Conflict) -> Text {
  match conflict {
    :same_place(first, second, place) => {
      "{first} and {second} differ, and both belong at {place}: rename one of them"
    }
    :exposed(path, release) => {
      "release {history.name(release)} would stop protecting {path}: "
        + "move it elsewhere in its calibration or measurement folder"
    }
    :blocks_folder(path, place) => "{path} belongs at {place}, which has to be a folder: rename it"
    :file_and_folder(place) => {
      "{place} would have to be both a file and a folder: rename the one that's yours"
    }
    :linked_folder(path, release) => {
      "{path} is a link, and release {history.name(release)} changes what's behind it: "
        + "put the real folder there"
    }
  }
}

pub fn merge_line(merge: Merge) -> Text {
  at = if merge.place == merge.twin { "" } else { " at {merge.place}" }
  "{merge.spare} and {merge.twin} were to be merged{at}, but one is gone or has changed"
}

// `path` is the old one of a file that the upgrade has set aside.
pub fn changed_lines(merges: [Merge], path: Str) -> List<Text> {
  ["{path} has changed since the plan was made"]
    + merges.filter(merge => merge.spare == path).map(merge_line)
}

pub fn upgraded_line(record: Record) -> Text {
  "Upgraded to release {record.changes.release}. The rollback record is in {record.path}."
}

pub fn access_warning(count: Int, noun: Str, first: Str) -> Text {
  "{count.with_noun(noun, "{noun}s")}, such as {first}, couldn't be given the old owner and "
    + "permissions: check that the instrument can write there"
}

pub const nothing_to_undo_line = "there's no upgrade to roll back"

pub fn too_old_to_carry_line(record: Record) -> Text {
  "the record {record.path} is from an older version of relayout: roll back without --carry"
}

pub fn too_late_to_carry_line(record: Record) -> Text {
  work = if record.is_undoing() { "a plain rollback" } else { "the upgrade" }
  "{work} stopped halfway: finish it, or roll back without --carry"
}

pub fn obstacle_line(obstacle: Obstacle) -> Text {
  match obstacle {
    :edited(path) => "{path} has been edited since the upgrade installed it: rename it"
    :in_the_way(path) => "{path} is new, and is where the rollback has to put something: rename it"
    :linked(path) => {
      "{path} is a link, and the rollback has to take files from behind it: put the real folder there"
    }
    :stray(path) => {
      "{path} is new, and its folder's name has another meaning in each layout: move it out of there"
    }
  }
}

pub fn carry_conflict_line(conflict: carry.Conflict) -> Text {
  match conflict {
    :several_places(path, places) => {
      "{path} is new, and could belong at {places.join(" or ")}: "
        + "move it out of the data folder, and put it there after the rollback"
    }
    :same_place(first, second, place) => {
      "{first} and {second} would both end at {place}: rename one that's new"
    }
    :blocks_folder(file, place, other) => {
      "{file} would end at {place}, where {other} needs a folder: rename one that's new"
    }
  }
}

// A file that's deleted while its rollback is stopped is `gone`, and isn't carried after all.
fn carried_lines(
  record: Record,
  lookback: Lookback,
  gone: Set<Text>,
  lists_all: Bool,
) -> List<Text> {
  (some(carried), some(origin)) = (record.carry, record.changes.origin) else return []
  (before, now) =
    (origin.releases[lookback.old_layout(origin)], origin.releases[origin.releases.size - 1])
  files = carried.files.filter(file => not gone.has(file.to))
  preview.carried_lines(now.layout, before.layout, files, lists_all)
}

// Returns all but the last line of a rollback or its preview.
pub fn rollback_lines(
  record: Record,
  lookback: Lookback,
  forecast: Forecast,
  lists_all: Bool,
) -> List<Text> {
  carried_lines(record, lookback, Set.of(forecast.gone), lists_all)
    + forecast.gone.map(path => "{path} can't be put back, since it has been deleted.")
    + forecast.left_behind.map(path => "{path} is newer than the upgrade, and stays there.")
}

pub fn rolled_back_line(record: Record) -> Text {
  "Rolled back the upgrade to release {record.changes.release}."
}

pub fn would_roll_back_line(record: Record) -> Text {
  "Would roll back the upgrade to release {record.changes.release}."
}

pub fn stopped_line(is_undone: Bool) -> Text {
  if is_undone { return "the upgrade was undone" }
  "stopped halfway: once that's mended, run upgrade or rollback"
}

pub fn unfinished_line(record: Record) -> Text {
  work = if record.is_undoing() { "the rollback of the upgrade" } else { "the upgrade" }
  "Layout: {work} to release {record.changes.release} stopped halfway"
}

// Says what's to be done about an upgrade or a rollback that stopped halfway.
pub fn unfinished_lines(record: Record) -> List<Text> {
  advice = if record.is_undoing() {
    "Run rollback to finish it. An upgrade would also finish it first."
  } else {
    "Run upgrade to finish it, or rollback to undo it."
  }

  [unfinished_line(record), advice]
}

pub const saved_plan_heading: List<Text> = ["", "It began with this plan:"]

pub fn finish_first_line(record: Record) -> Text {
  "first finish that upgrade with --to {record.changes.release}, or roll it back"
}
