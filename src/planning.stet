// Reads a data folder, finds its layout, and proposes an upgrade or refuses one. Nothing here
// writes.
import io
import ./failures { NoSuchRelease, Refused }
import ./history { History }
import ./identify { Present }
import ./kit { Kit }
import ./links { Link, Top }
import ./outcome { Conflicts }
import ./plan { Plan }
import ./preview
import ./record
import ./report
import ./survey
import ./tree { Tree, are_told_apart }

// `from` overrules what the files say about the present layout, and `to` is the newest by default.
pub data UpgradeRequest { from: Text?, to: Text?, lists_all: Bool }

pub data Proposal { present: Present, plan: Plan, broken_links: List<Link> }

fn index_of(history: History, name: Str) -> Size {
  history.find(name) else fail NoSuchRelease { name }
}

pub fn target_of(history: History, request: UpgradeRequest) -> Size {
  if request.to is some(name) { index_of(history, name) } else { history.newest() }
}

// Returns the release that this program last brought the folder to.
fn recorded_release(folder: io.Folder, history: History) -> Size? {
  name = (try record.latest(folder)).changes.release
  history.find(name) else fail Refused { reasons: [report.lacking_release_line(name)] }
}

pub fn find_layout(folder: io.Folder, history: History, tree: Tree, from: Text?) -> Present {
  claim if succeeds { result.locates(tree) }

  recorded = recorded_release(folder, history)
  name = from else {
    return identify.identify(history, tree, recorded) catch unclear {
      fail Refused { reasons: report.unclear_lines(history, unclear) }
    }
  }

  // Otherwise repeating a command would make its changes twice.
  layout = index_of(history, name)
  if recorded is some(later) and later > layout {
    fail Refused { reasons: [report.past_from_line(history, later, layout)] }
  }

  identify.assume(tree, layout)
}

// Only a rollback takes a folder to an earlier release.
fn refuse_if_past(
  folder: io.Folder,
  history: History,
  present: Present,
  target: Size,
  from: Text?,
) {
  found = present.span.newest
  if found <= target { return }
  is_recorded = recorded_release(folder, history) is some(recorded) and recorded > target
  may_from_help = from is none and not is_recorded
  fail Refused { reasons: report.past_target_lines(history, found, target, may_from_help) }
}

// Reads the files that belong at the same place as another, so that identical ones can be merged.
fn read_rivals(folder: io.Folder, history: History, edit present: Present, target: Size) {
  proved require are_told_apart(present.contents())
  claim are_told_apart(present.contents())

  rivals = plan.rivals(history, present.files, target)
  for edit file in present.files {
    invariant are_told_apart(present.contents())

    if file.content is :unread(_) and rivals.has(file.path) {
      file.content = :hashed(survey.digest_of(folder, file.path))
    }
  }
}

fn broken_links(
  data: Path,
  history: History,
  present: Present,
  made: Plan,
  found: [Link],
) -> List<Link> {
  if found.is_empty() { return [] }
  top = Top { real: io.real_path(data).trim_suffix("/"), given: data.display().trim_suffix("/") }
  links.broken_by(history, present, made, top, found)
}

// `data` is the path by which the command line names `folder`.
pub fn propose(data: Path, folder: io.Folder, kit: Kit, request: UpgradeRequest) -> Proposal {
  history = kit.history
  target = target_of(history, request)
  tree = survey.list_with_factory_files(folder, history)
  var present = find_layout(folder, history, tree, request.from)
  refuse_if_past(folder, history, present, target, request.from)
  read_rivals(folder, history, edit present, target)
  made = plan.make(history, present, tree.folders, target) catch Conflicts(conflicts) {
    fail Refused { reasons: conflicts.all.map(each => report.conflict_line(history, each)) }
  }

  for install in made.installs { kit.check_file(target, install.path) }
  broken = broken_links(data, history, present, made, survey.links_in(folder, tree))
  Proposal { present, plan: made, broken_links: broken }
}

pub fn Proposal.lines(self, history: History, lists_all: Bool) -> List<Text> {
  layout = report.layout_lines(history, @present)
  if @plan.is_empty() { return layout + [report.nothing_to_do_line(history, @plan)] }
  checks = report.link_lines(@broken_links, lists_all)
  heading = layout + checks + [report.plan_line(history, @present, @plan), ""]
  heading + preview.lines(history, @plan, lists_all)
}
