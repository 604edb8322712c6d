// The words that the technician reads.
import ./carry
import ./derived { Lookback, Merge }
import ./history { History }
import ./identify { Ambiguity, Present, Span, Unclear }
import ./links { Link }
import ./outcome { Conflict }
import ./plan { Plan }
import ./preview
import ./record { Record }
import ./undo { Forecast, Obstacle }

fn span_name(history: History, span: Span) -> Text {
  if span.oldest == span.newest { return "release {history.name(span.oldest)}" }
  "halfway between releases {history.name(span.oldest)} and {history.name(span.newest)}"
}

fn ambiguity_line(history: History, ambiguity: Ambiguity) -> Text {
  (older, newer) = (history.name(ambiguity.older), history.name(ambiguity.newer))
  "{ambiguity.path} could be from release {older} or {newer}"
}

pub fn layout_lines(history: History, present: Present) -> List<Text> {
  names = ([present.span] + present.alternatives).map(span => span_name(history, span))
  var lines: List<Text> = ["Layout: {names.join(", or ")}"]
  if present.doubts.first() is some(first) {
    count = present.doubts.size.with_noun("file", "files")
    lines.push(
      "Check: if an installer stopped halfway, that may be wrong for {count}: "
        + ambiguity_line(history, first)
    )
  }

  for link in present.old_links {
    lines.push(
      "Check: {link.path} is a link, and release {history.name(link.release)} moved what was there: "
        + "see that no files were left behind it"
    )
  }

  lines
}

pub const from_advice =
  "if you know which release's layout this is, give it to preview or upgrade with --from"

pub fn unclear_lines(history: History, unclear: Unclear) -> List<Text> {
  var lines: List<Text> = match unclear {
    :not_a_data_folder => ["this folder has none of the folders or factory files of any release"]
    :ambiguous(ambiguities) => ambiguities.map(each => ambiguity_line(history, each))
  }

  lines.push(from_advice)
  lines
}

const most_links_named = 10

pub fn link_lines(broken: [Link], lists_all: Bool) -> List<Text> {
  named = if lists_all { broken } else { broken.first_items(most_links_named) }
  var lines = named.map(link => {
    "Check: {link.path} is a link to {link.text}, and the upgrade will break it"
  })

  rest = broken.size - named.size
  if rest > 0 {
    lines.push("Check: {rest.with_noun("more link", "more links")} will break")
  }

  lines
}

pub fn plan_line(history: History, present: Present, plan: Plan) -> Text {
  target = history.name(plan.target)
  passed =
    history.releases[present.span.oldest + 1..plan.target + 1].map(each => each.layout.release)
  old_folders = Set.of(plan.old_folders)
  kept = plan.new_folders.count(folder => old_folders.has(folder.path))
  folders = "{(plan.new_folders.size - kept).with_noun("folder", "folders")} to make"
    + ", {plan.old_folders.size - kept} to remove"
  if passed.is_empty() { return "Plan: complete release {target} ({folders})" }
  "Plan: go straight to release {target}, with the changes of {passed.join(", ")} ({folders})"
}

pub fn conflict_line(history: History, conflict: Conflict) -> Text {
  match conflict {
    :same_place(first, second, place) => {
      "{first} and {second} differ, and both belong at {place}: rename one of them"
    }
    :exposed(path, release) => {
      "release {history.name(release)} would stop protecting {path}: "
        + "move it elsewhere in its calibration or measurement folder"
    }
    :blocks_folder(path, place) => {
      if path == place {
        "{place} would have to be both a file and a folder: rename the one that's yours"
      } else {
        "{path} belongs at {place}, which has to be a folder: rename it"
      }
    }
    :linked_folder(path, release) => {
      "{path} is a link, and release {history.name(release)} changes what's behind it: "
        + "put the real folder there"
    }
  }
}

pub fn merge_line(merge: Merge) -> Text {
  at = if merge.place == merge.twin { "" } else { " at {merge.place}" }
  "{merge.spare} and {merge.twin} were to be merged{at}, but one is gone or has changed"
}

// `path` is the old one of a file that the upgrade has set aside.
pub fn changed_lines(merges: [Merge], path: Str) -> List<Text> {
  ["{path} has changed since the plan was made"]
    + merges.filter(merge => merge.spare == path).map(merge_line)
}

pub fn obstacle_line(obstacle: Obstacle) -> Text {
  match obstacle {
    :edited(path) => "{path} has been edited since the upgrade installed it: rename it"
    :in_the_way(path) => "{path} is new, and is where the rollback has to put something: rename it"
    :linked(path) => {
      "{path} is a link, and the rollback has to take files from behind it: put the real folder there"
    }
    :stray(path) => {
      "{path} is new, and its folder's name has another meaning in each layout: move it out of there"
    }
  }
}

pub fn carry_conflict_line(conflict: carry.Conflict) -> Text {
  match conflict {
    :several_places(path, places) => {
      "{path} is new, and could belong at {places.join(" or ")}: "
        + "move it out of the data folder, and put it there after the rollback"
    }
    :same_place(first, second, place) => {
      "{first} and {second} would both end at {place}: rename one that's new"
    }
    :blocks_folder(file, place, other) => {
      "{file} would end at {place}, where {other} needs a folder: rename one that's new"
    }
  }
}

// A file that's deleted while its rollback is stopped is `gone`, and isn't carried after all.
fn carried_lines(
  record: Record,
  lookback: Lookback,
  gone: Set<Text>,
  lists_all: Bool,
) -> List<Text> {
  (some(carried), some(origin)) = (record.carry, record.changes.origin) else return []
  (before, now) =
    (origin.releases[lookback.old_layout(origin)], origin.releases[origin.releases.size - 1])
  files = carried.files.filter(file => not gone.has(file.to))
  preview.carried_lines(now.layout, before.layout, files, lists_all)
}

// Returns all but the last line of a rollback or its preview.
pub fn rollback_lines(
  record: Record,
  lookback: Lookback,
  forecast: Forecast,
  lists_all: Bool,
) -> List<Text> {
  carried_lines(record, lookback, Set.of(forecast.gone), lists_all)
    + forecast.gone.map(path => "{path} can't be put back, since it has been deleted.")
    + forecast.left_behind.map(path => "{path} is newer than the upgrade, and stays there.")
}

pub fn unfinished_line(record: Record) -> Text {
  work = if record.is_undoing() { "the rollback of the upgrade" } else { "the upgrade" }
  "Layout: {work} to release {record.changes.release} stopped halfway"
}
