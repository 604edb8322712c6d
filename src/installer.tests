// Identifies the folders that a release's own installer leaves, wherever it stops and whatever it
// does first. The releases are generated, and no file of theirs is there just to name the release.
import random { Rng }
import ./generators { file_names, pick, random_history }
import ./history { History }
import ./identify { Ambiguity, Present, Unclear }
import ./model { Folder, model_folders, model_protects, model_route, model_upgrade }
import ./outcome { upgraded_tree }
import ./plan
import ./release { Release }
import ./report
import ./samples { numbered, tree_of, with_link }
import ./tree { Content }

// Each release has factory files of its own, or the first one's, wherever those have been moved.
type Defaults = own | inherited | only_one

fn releases_with(edit rng: Rng, defaults: Defaults, reuses_names: Bool) -> List<Release> {
  var releases = copy random_history(edit rng, 2 + rng.below(3), reuses_names).releases
  if defaults is :own { return releases }
  if defaults is :only_one { releases[0].factory = Map.of_pairs([("unit.ini", "one")]) }
  for index in 1..releases.size {
    var factory = Map<Text, Text>()
    for path, content in releases[index - 1].factory {
      to = model_route(releases[index], path)
      if not model_protects(releases[index], to) { factory[to] = content }
    }

    releases[index].factory = factory
  }

  releases
}

fn is_mine(content: Str) -> Bool { content.starts_with("mine") }

// A customer's file is named by its contents, which no other has.
type Job = make_folders | replace_defaults | move(content: Text)

// Returns the folder after some of the installer's jobs, or none if two files would be at one path.
// The installer removes a folder as soon as it has emptied it, or else leaves that to the end.
fn left_after(
  jobs: [Job],
  before: Folder,
  previous: Release,
  next: Release,
  removes_early: Bool,
) -> Folder? {
  var files = copy if jobs.has(:replace_defaults) { next.factory } else { before.files }
  files.retain((_, content) => not is_mine(content))
  for path, content in before.files {
    if not is_mine(content) { continue }
    to = if jobs.has(:move(content)) { model_route(next, path) } else { path }

    // A customer's file takes the place of a default, but only where it's to stay.
    other = files.put(to, content) else continue
    if is_mine(other) or to != model_route(next, path) { return none }
  }

  var folders = declared(previous)
  if jobs.has(:make_folders) {
    if removes_early { folders.clear() }
    folders.append(declared(next))
  }

  Folder { files, empty_folders: folders }
}

fn declared(release: Release) -> List<Text> { release.layout.folders.map((name, _) => "{name}/") }

// Whether the folder has all that this release has, and no folder that it should have lost by then.
fn looks_finished(folder: Folder, releases: [Release], index: Size) -> Bool {
  (release, nothing) = (releases[index], numbered(0, ""))
  found = model_folders(folder, nothing)
  own = model_folders(Folder { files: release.factory, empty_folders: [] }, release)
  given_up = releases[..index].flat_map(each => each.layout.folders.keys())
  var carried = List<Text>()
  for at in 0..index {
    carried = (carried + declared(releases[at])).map(path => model_route(releases[at + 1], path))
  }

  found.has_all(own)
    and release.factory.all((path, _) => folder.files.has(path))
    and given_up.all(name => {
      not found.has(name) or own.has(name) or carried.any(path => path.starts_with("{name}/"))
    })
}

// Whether a release takes a file away from `path`, and it or a later one has a folder there.
fn is_used_twice(releases: [Release], path: Str) -> Bool {
  moving = releases.find_where(release => model_route(release, path) != path) else return false
  releases[moving..].any(release => declared(release).any(name => path.starts_with(name)))
}

// Whether the file at `path` in the first of these releases is protected, and later isn't.
fn loses_protection(releases: [Release], path: Str) -> Bool {
  [current, next, ..] = releases else return false
  moved = model_route(next, path)
  (model_protects(current, path) and not model_protects(next, moved))
    or loses_protection(releases[1..], moved)
}

// Whether the file is a default in one of the layouts, and would be a calibration in the other.
fn may_be_calibration(releases: [Release], folder: Folder, found: Ambiguity) -> Bool {
  folder.files.get(found.path) is some(content)
    and not is_mine(content)
    and model_protects(releases[found.older], found.path)
      != model_protects(releases[found.newer], found.path)
}

type Verdict = right | warned | ambiguous | default_or_calibration | exposed | empty

// Expects the right files, or else a warning or a refusal that has a real cause.
fn judge(history: History, folder: Folder, expected: Folder) -> Verdict {
  (releases, target) = (history.releases, history.newest())
  words = folder.files.map((path, content) => "{path}={content}") + folder.empty_folders
  present = identify.identify(history, tree_of(words.join(" "))) catch Unclear(unclear) {
    :ambiguous(named) = unclear else {
      expect folder.empty_folders.is_empty()
      return :empty
    }

    if named.all(each => may_be_calibration(releases, folder, each)) {
      return :default_or_calibration
    }

    expect named.all(each => is_used_twice(releases, each.path))
    return :ambiguous
  }

  misplaced = present.files.filter(file => {
    content = folder.files[file.path]
    is_mine(content)
      and expected.files.get(history.route(file.path, file.layout, target)) != content
  })

  if not misplaced.is_empty() {
    // No program could tell this folder from a finished one with other files of the customer's.
    spans = [present.span] + present.alternatives
    expect spans.any(
      span => span.oldest == span.newest and looks_finished(folder, releases, span.oldest)
    )
    expect misplaced.all(file => present.doubts.any(doubt => doubt.path == file.path))
    return :warned
  }

  // An old default in a folder that has become a protected one may be a calibration, and is kept.
  files = present.files.filter(file => {
    is_mine(folder.files[file.path]) or not model_protects(releases[file.layout], file.path)
  })

  upgraded = upgraded_tree(history, Present { ..present, files }, target) catch conflicts {
    // A file that was moved to where another release has calibrations may be one of those.
    expect conflicts.all.all(conflict => {
      conflict is :exposed(path, _)
        and files.any(file => file.path == path and loses_protection(releases[file.layout..], path))
    })

    return :exposed
  }

  expect upgraded.files
    == Map.of_pairs(expected.files.map((path, content) => (path, Content.hashed(content))))
  :right
}

// Stops one release's installer after each of its jobs, and returns the verdict on each folder.
fn check_every_stop(seed: u64, defaults: Defaults, reuses_names: Bool) -> List<Verdict> {
  var rng = random.new(seed)
  releases = releases_with(edit rng, defaults, reuses_names)
  var original = Folder { files: releases[0].factory, empty_folders: [] }
  for number, folder in releases[0].layout.folders.keys() {
    if rng.below(3) > 0 {
      original.files["{folder}/{pick(edit rng, file_names)}"] = "mine{number}"
    }
  }

  expected = model_upgrade(releases, original) else return []
  reached = rng.below(releases.size - 1)
  before = model_upgrade(releases[..reached + 1], original) else panic("it got further than this")

  var jobs: List<Job> = [:make_folders, :replace_defaults]
  jobs.append(before.files.values().filter(is_mine).map(content => Job.move(content)))
  rng.shuffle(edit jobs)

  (history, removes_early) = (History.of(releases), rng.below(2) == 0)
  var verdicts = List<Verdict>()
  for done in 0..=jobs.size {
    folder = left_after(
      jobs[..done],
      before,
      releases[reached],
      releases[reached + 1],
      removes_early,
    ) else continue
    verdicts.push(judge(history, folder, expected))
  }

  verdicts
}

test "wherever an installer stopped, no file goes to the wrong place unannounced" (seed: u64) {
  for defaults in Defaults.all { _ = check_every_stop(seed, defaults, true) }
}

test "a moved file is refused if, had it not been moved, it would lose its protection" {
  expect check_every_stop(5874470254069936782, :own, true).has(:exposed)
}

test "a default that an installer has added is refused where the release before has calibrations" {
  verdicts =
    Defaults.all.flat_map(defaults => check_every_stop(12410150218747503854, defaults, true))
  expect verdicts.has(:default_or_calibration)
}

test "a copy that an installer has left in a folder whose name is used again is still a copy" {
  expect check_every_stop(46, :inherited, true).has(:right)
}

test "if no folder's name is used twice, no file's place is in question" (seed: u64) {
  for defaults in Defaults.all {
    expect check_every_stop(seed, defaults, false)
      .all(verdict => verdict is not :warned | :ambiguous)
  }
}

test "the generated folders get each of the main verdicts" {
  var verdicts = Set<Verdict>()
  defaults = each(Defaults.all)
  for seed in 0..40 { verdicts.extend(check_every_stop(u64(seed), defaults, true)) }
  expect verdicts.has(:right) and verdicts.has(:warned) and verdicts.has(:ambiguous)
}

test "a link that an installer left in place of a folder to move is refused or named" (seed: u64) {
  var rng = random.new(seed)
  releases = releases_with(edit rng, each(Defaults.all), true)
  reached = rng.below(releases.size - 1)
  (previous, next) = (releases[reached], releases[reached + 1])
  if next.layout.changes.is_empty() { return }
  link = pick(edit rng, next.layout.changes.map(change => Text(change.source())))

  var jobs: List<Job> = [:make_folders, :replace_defaults]
  jobs.retain(_ => rng.below(2) == 0)
  before = Folder { files: previous.factory, empty_folders: [] }
  folder = left_after(jobs, before, previous, next, rng.below(2) == 0) else panic("no file moves")
  words = folder.files.map((path, content) => "{path}={content}") + folder.empty_folders
  tree = with_link(words.filter(word => not word.starts_with("{link}/")).join(" "), link)

  history = History.of(releases)
  present = identify.identify(history, tree) catch Unclear(_) { return }
  _ = plan.make(history, present, tree.folders, history.newest()) catch _ { return }

  // In an earlier layout, the link may be another folder's, and be moved before that release.
  layout = present.files[present.files.size - 1].layout
  expect report.layout_lines(history, present).any(line => line.starts_with("Check: {link} is"))
    or (layout < reached and history.route(link, layout, reached) != link)
}
