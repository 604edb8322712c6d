// Runs the real commands on generated releases and folders, and compares the disk with the model.
import file_details
import io
import random
import system
import server/scenarios { main_host, run_command, write_file }
import ./access { Access }
import ./generators { contest_copies, pick, random_folder, random_history }
import ./machine {
  access_at, expect_recovery_to, expect_somewhere, link_elsewhere, machine_tree, make_folder,
  make_link, owner_and_mode, roll_back_as_previewed, set_access, succeed, write_releases,
}
import ./main
import ./model {
  Folder, model_defaults, model_folders, model_has_namesake, model_is_left_over, model_is_mixed,
  model_old_places, model_place, model_protects, model_route, model_upgrade,
}
import ./release { Release }
import ./stops { kill_at }

data Case { original: Folder, before: List<Text>, after: List<Text>, releases: List<Release> }

fn file_entries(files: Map<Text, Text>) -> List<Text> {
  files.map((path, contents) => "{path}: {contents}").sorted()
}

fn entries(folder: Folder, release: Release) -> List<Text> {
  (file_entries(folder.files) + model_folders(folder, release).map(path => "{path}/")).sorted()
}

// Whether the upgrade puts a customer's file just where an earlier release shipped those bytes.
fn Case.has_lookalike(self) -> Bool {
  newest = @releases[@releases.size - 1].factory
  @releases.any(release => {
    release.factory.any((path, contents) => {
      newest.get(path) != contents and @after.has("{path}: {contents}")
    })
  })
}

// Has each release ship a new version of the defaults before it, wherever those are still defaults.
fn renew_defaults(edit releases: List<Release>) {
  for index in 1..releases.size {
    for path in releases[index - 1].factory.keys() {
      to = model_route(releases[index], path)
      if not model_protects(releases[index], to) { releases[index].factory[to] = "v{index}" }
    }
  }
}

// Sets up a machine at release 0, which the model is able to upgrade.
fn with_case(
  seed: u64,
  renews_defaults: Bool = false,
  contests_copies: Bool = false,
  scene: fn(Case),
) {
  var rng = random.new(seed)
  loop {
    var releases = copy random_history(edit rng, 2 + rng.below(3)).releases
    if renews_defaults { renew_defaults(edit releases) }
    var original = random_folder(edit rng, releases[0])
    if contests_copies { contest_copies(edit rng, edit releases, edit original) }
    expected = model_upgrade(releases, original) else continue
    case = Case {
      original,
      before: entries(original, releases[0]),
      after: entries(expected, releases[releases.size - 1]),
      releases,
    }

    return scenarios.run(main.main, autostart: false, () => {
      write_releases(releases)
      main_host().run_function(() => {
        folder = io.Folder.open_or_create("machine")
        for path in model_folders(original, releases[0]) { folder.make_folders(path) }
      })

      for path, contents in original.files { write_file("machine/{path}", contents) }
      scene(case)
    })
  }
}

// Does on paper what a preview's lines say, and expects that just one names each file.
fn follow(preview: Str, original: Map<Text, Text>, releases: [Release]) -> Map<Text, Text> {
  shipped = releases[releases.size - 1].factory
  var unnamed = copy original, placed = List<(Text, Text)>(), merged = List<(Text, Text)>()
  var installed = Set<Text>()
  (_, rows) = preview.cut_text("\n\n")
  for row in (rows else return original).lines() {
    (action, words) = (row[16..25].trim(), row[25..].words().list())
    (from, to) = (words[0], if words.get(1) == "->" { words[2] } else { words[0] })
    if action is "add" | "replace" { installed.add(to) }  // One file may replace two old ones.
    if action == "add" { continue }

    contents = unnamed.swap_remove(from) else panic("{from} isn't a file, or is named twice")
    expect row.starts_with("calibration ") == model_protects(releases[0], from)
    if not row.starts_with("default ") {
      expect row.starts_with("edited ") == releases[0].factory.has(from)
    }

    if action is "keep" | "move" | "retire" {
      expect (action == "keep") == (from == to)
      expect (action == "retire") == to.starts_with("retired/")
      expect row.contains("(instead of") == (shipped.has(to) and shipped[to] != contents)
      placed.push((to, contents))
    } else if action == "merge" {
      merged.push((to, contents))
    } else {
      expect row.starts_with("default ") and action is "replace" | "remove"
    }
  }

  placed.append(
    installed.map(path => (path, shipped.get(path) else shipped[path.trim_suffix(".factory")]))
  )
  files = Map.of_pairs(placed)
  expect unnamed.is_empty() and files.size == placed.size and merged.all(each => placed.has(each))
  files
}

test "the preview, the upgrade and the model agree, and a rollback undoes it" (seed: u64)
    with scenarios {
  with_case(seed, case => {
    preview = run_command("preview machine releases --from 0 --all")
    expect preview.exit_code == 0
    expect file_entries(follow(preview.stdout, case.original.files, case.releases))
      == case.after.filter(entry => not entry.ends_with("/"))

    succeed("upgrade machine releases --from 0")
    expect machine_tree() == case.after
    expect_recovery_to(case.before, false)
  })
}

test "so they do where copies' names are taken, and a stop at each release changes nothing" (
  seed: u64,
) with scenarios {
  with_case(seed, renews_defaults: seed % 2 == 0, contests_copies: true, case => {
    preview = run_command("preview machine releases --from 0 --all")
    expect preview.exit_code == 0
    expect file_entries(follow(preview.stdout, case.original.files, case.releases))
      == case.after.filter(entry => not entry.ends_with("/"))

    succeed("upgrade machine releases --from 0")
    expect machine_tree() == case.after
    expect_recovery_to(case.before, false)

    for index in 0..case.releases.size {
      succeed("upgrade machine releases --from {max(index - 1, 0)} --to {index}")
    }

    expect machine_tree() == case.after
  })
}

test "a folder that was upgraded here is recognized, and needs nothing more" (seed: u64)
    with scenarios {
  with_case(seed, contests_copies: each(false, true), case => {
    if case.before == case.after { return }
    succeed("upgrade machine releases --from 0")
    again = run_command("upgrade machine releases")
    expect again.exit_code == 0 or (case.has_lookalike() and again.stderr.contains("--from"))
    expect machine_tree() == case.after
  })
}

fn Case.place_of(self, path: Str) -> Text { model_place(@releases, path) }

// Whether the folder, whose path ends with a slash, is reused or mixed.
fn Case.reuses(self, folder: Str) -> Bool {
  @place_of(folder) != folder
    or model_is_mixed(@releases, @original, folder)
    or model_has_namesake(@releases, folder)
}

test "a rollback goes ahead just if each new file would still be in the right folder" (seed: u64)
    with scenarios {
  with_case(seed, case => {
    folders = case.after.filter(entry => entry.ends_with("/"))
    if case.before == case.after or folders.is_empty() { return }
    succeed("upgrade machine releases --from 0")

    var rng = random.new(seed)
    folder = pick(edit rng, folders)
    path = "{folder}new"
    write_file("machine/{path}", "mine")
    upgraded = machine_tree()
    result = run_command("rollback machine")
    if not case.reuses(folder) {
      expect result.exit_code == 0
      expect machine_tree().filter(entry => not entry.ends_with("/"))
        == (file_entries(case.original.files) + ["{path}: mine"]).sorted()
    } else {
      expect result.exit_code == 1 and result.stderr.starts_with("relayout: {path} is new")
      expect machine_tree() == upgraded
    }
  })
}

test "whichever folder has become a link, a rollback is refused or leaves nothing out" (seed: u64)
    with scenarios {
  with_case(seed, case => {
    folders = case.after.filter(entry => entry.ends_with("/"))
    if case.before == case.after or folders.is_empty() { return }
    succeed("upgrade machine releases --from 0")

    var rng = random.new(seed)
    linked = pick(edit rng, folders)
    link_elsewhere(linked.trim_suffix("/"))
    upgraded = machine_tree()
    result = run_command("rollback machine")
    if result.exit_code == 0 {
      // Only a file that the upgrade left alone may be behind the link.
      for entry in file_entries(case.original.files) {
        expect machine_tree().has(entry) or (entry.starts_with(linked) and case.after.has(entry))
      }
    } else {
      expect result.exit_code == 1 and machine_tree() == upgraded
      expect result.stderr.starts_with("relayout: {linked.trim_suffix("/")} is ")
    }
  })
}

test "whatever a record has lost but its list, each old file is put back or else named" (seed: u64)
    with scenarios {
  with_case(seed, case => {
    if case.before == case.after { return }
    succeed("upgrade machine releases --from 0")
    main_host().run_function(() => {
      var rng = random.new(seed)
      record = io.Folder.open_to_edit("machine/.relayout/1")
      for entry in record.walk("", _ => true) {
        if entry.name != "done.json" and rng.below(3) == 0 { record.remove_tree(entry.name) }
      }
    })

    result = run_command("rollback machine")
    expect result.exit_code == 0
    for path, contents in case.original.files {
      is_named = result.stdout.lines().any(line => line.starts_with("{path} can't be put back"))
      expect machine_tree().has("{path}: {contents}") != is_named
    }
  })
}

// What a lab has done since the upgrade, and where the model says that it goes. Each file holds its
// own path, and a folder's path ends with a slash.
data NewWork { ends: Map<Text, Text> = Map(), refused: List<Text> = [], has_homeless: Bool = false }

fn Case.add_new_work(self, edit rng: random.Rng) -> NewWork {
  var work = NewWork {}
  folders = @after.filter(entry => entry.ends_with("/"))
  for number in 0..1 + rng.below(3) {
    name = pick(edit rng, ["new.gc", "new.lc", "y.lc", "run.gc/new", "run/new.gc", "{number}.gc/"])
    folder = pick(edit rng, folders)
    path = "{folder}{name}"
    if @after.any(entry => entry.starts_with("{path}: ")) or work.ends.has(path) { continue }
    if path.ends_with("/") { make_folder(path.trim_suffix("/")) }
    if not path.ends_with("/") { write_file("machine/{path}", path) }

    places = model_old_places(@releases, path)
    is_stray = places.is_empty() and @reuses(folder) and not path.ends_with("/")
    if places.size > 1 or is_stray { work.refused.push(path) }
    if places.size <= 1 { work.ends[path] = places.first() else path }
    if places.is_empty() { work.has_homeless = true }
  }

  // A default was installed if no old file, or none with its contents, belongs at its path.
  for (path, contents) in model_defaults(@releases[@releases.size - 1]) {
    is_installed = @after.has("{path}: {contents}")
      and not @original.files.any((from, had) => @place_of(from) == path and had == contents)
    if is_installed and rng.below(3) == 0 {
      write_file("machine/{path}", path)
      work.ends[path] = "retired/rollback-1/{path}"
    }
  }

  for path, end in work.ends {
    is_shared = work.ends.any((other, its_end) => other != path and its_end == end)
    if not path.ends_with("/") and (is_shared or @original.files.has(end)) {
      work.refused.push(path)
    }
  }

  work
}

fn check_carry(seed: u64, contests_copies: Bool = false) {
  with_case(seed, renews_defaults: seed % 2 == 0, contests_copies: contests_copies, case => {
    if case.before == case.after or not case.after.any(entry => entry.ends_with("/")) { return }
    succeed("upgrade machine releases --from 0")
    var rng = random.new(seed)
    work = case.add_new_work(edit rng)
    found = machine_tree()
    result = roll_back_as_previewed("--carry --all")
    if not work.refused.is_empty() {
      expect result.exit_code == 1 and result.stdout == "" and machine_tree() == found
      for path in work.refused { expect result.stderr.contains("{path} ") }
      return
    }

    expect result.exit_code == 0
    var expected = copy case.original, moves = List<Text>()
    for path, end in work.ends {
      if path.ends_with("/") {
        expected.empty_folders.push(end)
      } else {
        expected.files[end] = path
        if end != path { moves.push("{path} -> {end}") }
      }
    }

    expect machine_tree() == entries(expected, case.releases[0])
    rows = result.stdout.lines().filter(line => line.contains(" -> "))
    expect rows.map(row => Text(row[25..])).sorted() == moves.sorted()

    // A file that couldn't be carried may be in the upgrade's way.
    again = run_command("upgrade machine releases --from 0")
    if again.exit_code == 1 and work.has_homeless { return }
    expect again.exit_code == 0
    for path, end in work.ends {
      if end == path or end.starts_with("retired/") { continue }
      expect machine_tree().has(if path.ends_with("/") { path } else { "{path}: {path}" })
    }
  })
}

test "new work is carried and listed as the model says, and the upgrade puts it back" (seed: u64)
    with scenarios {
  check_carry(seed)
}

test "so it is where a release on the way had another folder by a new one's name" with scenarios {
  if each(true, false) { check_carry(22) } else { check_carry(205, contests_copies: true) }
}

test "so it is where many defaults have copies" (seed: u64) with scenarios {
  check_carry(seed, contests_copies: true)
}

// Upgrades, and returns whether that left a record.
fn is_recorded(options: Str) -> Bool {
  run_command("upgrade machine releases {options}").stdout.contains("The rollback record is in")
}

// Carries a new file back through the upgrade from `start` to `end`, and returns where it then is.
// Returns none if the rollback is refused.
fn Case.carry_back(self, path: Str, start: Size, end: Size) -> Text? {
  places = model_old_places(@releases[..end + 1], path, start)
  result = run_command("rollback machine --carry")
  if result.exit_code == 1 {
    expect places.size != 1 or not result.stderr.contains(path)
    return none
  }

  place = places.first() else path
  expect result.exit_code == 0 and places.size <= 1 and machine_tree().has("{place}: new")
  place
}

// A late file in the first layout makes the second upgrade begin before the first one ended.
fn check_two_carries(seed: u64) {
  with_case(seed, case => {
    var rng = random.new(seed)
    newest = case.releases.size - 1
    (first, last) = (case.releases[0].layout.folders, case.releases[newest].layout.folders)
    stop = 1 + rng.below(newest)
    if first.is_empty() or last.is_empty() or not is_recorded("--from 0 --to {stop}") { return }
    write_file("machine/{pick(edit rng, first.keys())}/late", "late")
    if not is_recorded("") { return }

    path = "{pick(edit rng, last.keys())}/{pick(edit rng, ["new.gc", "new.lc"])}"
    write_file("machine/{path}", "new")
    _ = case.carry_back(case.carry_back(path, stop, newest) else return, 0, stop)
  })
}

test "each carry takes new work to the release that the upgrade before it reached" (seed: u64)
    with scenarios {
  check_two_carries(seed +% u64(each(0..4)))
}

// The machine stops at any releases, and each rollback may carry.
fn check_rollbacks(seed: u64) {
  with_case(seed, case => {
    var rng = random.new(seed), starts = List<Size>(), reached: Size = 0
    newest = case.releases.size - 1
    for stop in 1..=newest {
      if stop < newest and rng.below(4) == 0 { continue }
      if not is_recorded("--from {reached} --to {stop}") { return }
      starts.push(reached)
      reached = stop
    }

    declared = case.releases[newest].layout.folders.keys()
    if declared.is_empty() { return }
    path = "{pick(edit rng, declared)}/{pick(edit rng, ["new", "new", "d/new"])}"
    if model_is_left_over(case.releases, path) { return }
    write_file("machine/{path}", "new")
    for start in reverse starts {
      result = run_command("rollback machine {pick(edit rng, ["", "--carry"])}")
      if result.exit_code == 1 and result.stderr.contains("/new is new") { return }
      expect result.exit_code == 0
      [place] = machine_tree().filter_map(entry => Text(try entry.strip_suffix(": new")))
        else panic("the new file is lost")
      if case.releases[start].layout.folders.any((folder, _) => place.starts_with("{folder}/")) {
        expect model_place(case.releases[start..], place) == path
      }
    }
  })
}

test "no series of rollbacks leaves a new file in a folder whose files belong elsewhere" (seed: u64)
    with scenarios {
  check_rollbacks(seed +% u64(each(0..4)))
}

test "nor in an old subfolder's name, if the customer has made that in a new or refilled folder"
    with scenarios {
  seed: u64 = each(32547, 16614340482829275207)
  check_rollbacks(seed)
}

// This takes a release at a time, since a folder that one adds keeps its owner when a later one
// sends files there.
fn check_owners(seed: u64) {
  with_case(seed, case => {
    for index in 1..case.releases.size {
      // A folder's owner is its position in this list.
      before = machine_tree()
      folders = before.filter_map(entry => Text(try entry.strip_suffix("/")))
      main_host().run_function(() => {
        machine = io.Folder.open_to_edit("machine")
        for owner, folder in folders { file_details.set_metadata(machine, folder, user: owner) }
      })

      (release, upgrade) =
        (case.releases[index], "upgrade machine releases --from {index - 1} --to {index}")
      succeed(upgrade)
      after = machine_tree()
      if after == before { continue }
      for entry in before {
        (path, some(contents)) = entry.cut_text(": ") else continue
        place = model_route(release, path)
        if not after.has("{place}: {contents}") { continue }
        (home, _) = place.cut_last('/')
        source = folders[owner_and_mode("machine/{home}").0]
        expect ["x.gc", "y.lc"].any(
          name => model_route(release, "{source}/{name}") == "{home}/{name}"
        )
      }

      succeed("rollback machine")
      for owner, folder in folders { expect owner_and_mode("machine/{folder}").0 == owner }
      succeed(upgrade)
    }
  })
}

test "a file's folder has the owner of one whose files belong there, until a rollback" (seed: u64)
    with scenarios {
  check_owners(seed)
}

test "so has one that also gets a subfolder from another" with scenarios { check_owners(435251) }

fn folder_access() -> Map<Text, Access> {
  folders = machine_tree().filter_map(entry => Text(try entry.strip_suffix("/")))
  Map.of(folders, folder => (folder, access_at("machine/{folder}")))
}

// Some of the release's folders are missing, and each folder has an owner and a mode of its own.
fn check_owners_in_turn(seed: u64) {
  with_case(seed, case => {
    var rng = random.new(seed)
    for folder, _ in folder_access() {
      for name in ["run", "run/raw", "run.gc", "run{rng.below(99)}", "run{rng.below(99)}.gc"] {
        if rng.below(6) == 0 {
          write_file("machine/{folder}/{name}/{rng.below(999)}.lc", "trace")
        }
      }

      if rng.below(3) > 0 { continue }
      _ = main_host()
        .run_function(() => io.Folder.open_to_edit("machine").remove_folder_if_empty(folder))
    }

    for number, folder in folder_access().keys() {
      set_access("machine/{folder}", Access {
        mode: 0o700 + rng.below(0o100),
        user: 1 + number,
        group: 100 + number,
      })
    }

    original = folder_access()
    if not is_recorded("--from 0") { return }
    direct = folder_access()
    succeed("rollback machine")
    expect folder_access() == original

    for index in 1..case.releases.size {
      before = folder_access()
      succeed("upgrade machine releases --from {index - 1} --to {index}")
      for folder, found in folder_access() {
        first = case.releases[index].layout.changes.first_where(change => {
          before.has(change.source()) and change.destinations().has(folder)
        }) else continue

        // A subfolder may get there too, along with its parent.
        is_contested = before.any((other, _) => {
          model_route(case.releases[index], "{other}/") == "{folder}/"
            and case.releases[index].layout.changes.all(change => change.source() != other)
        })

        if not before.has(folder) and not is_contested { expect found == before[first.source()] }
      }
    }

    expect folder_access() == direct
  })
}

test "a new folder has the access of its first source, directly or release by release" (seed: u64)
    with scenarios {
  check_owners_in_turn(seed)
}

test "a default has the access of a file that it's said to replace, or else its folder's" (
  seed: u64,
) with scenarios {
  with_case(seed, renews_defaults: true, case => {
    var rng = random.new(seed), had = Map<Text, Access>(), programs = Set<Text>()
    for path, _ in case.original.files {
      had[path] = Access { mode: rng.below(0o10000), user: 1 + had.size, group: 100 + had.size }
      set_access("machine/{path}", had[path])
    }

    newest = case.releases[case.releases.size - 1]
    for path, _ in newest.factory {
      if rng.below(2) == 0 { continue }
      programs.add(path)
      set_access("releases/{newest.name()}/files/{path}", Access { mode: 0o755, user: 0, group: 0 })
    }

    (_, rows) = run_command("preview machine releases --from 0").stdout.cut_text("\n\n")
    var replaced = Map<Text, List<Access>>()
    for row in (rows else return).lines() {
      words = row[16..].words().list()
      if words[0] is not "add" | "replace" { continue }
      edit sources = replaced.get_or_insert(words[words.size - 1], [])
      if words[0] == "replace" { sources.push(had[words[1]]) }
    }

    succeed("upgrade machine releases --from 0")
    for path, sources in replaced {
      found = access_at("machine/{path}")
      models = if sources.is_empty() {
        [access_at("machine/{path.cut_last('/').0}")]
      } else {
        sources
      }

      expect models.any(model => {
        (found.user, found.group, found.mode & 0o7666)
          == (model.user, model.group, model.mode & 0o666)
      })

      is_program = programs.has(path.trim_suffix(".factory"))
      expect if is_program { (found.mode & 0o100) != 0 } else { (found.mode & 0o111) == 0 }
    }
  })
}

// Asks the disk where a path in machine/ leads.
fn real_path(path: Str) -> Text? {
  main_host().run_function(() => io.real_path(system.any_path("machine/{path}")) catch _ { none })
}

// Whether what was at `target`, or the default that replaces it, is now what the link leads to.
// A folder's path ends with a slash.
fn Case.still_leads_to(self, link: Str, target: Str) -> Bool {
  place = @place_of(target)
  found = real_path(@place_of(link)) else return false
  if found != real_path(place) { return false }
  contents = @original.files.get(target) else return true
  shipped = @releases[@releases.size - 1].factory.get(place) else contents
  @after.has("{place}: {contents}") or @after.has("{place}: {shipped}")
}

test "the preview names just the links that the disk then shows to be broken" (seed: u64)
    with scenarios {
  with_case(seed, renews_defaults: seed % 2 == 0, case => {
    var rng = random.new(seed), links = List<(Text, Text, Text)>()
    top = real_path("") else panic("the machine is there")
    write_file("outside", "")
    folders = case.before.filter(entry => entry.ends_with("/"))
    targets = case.original.files.keys() + folders + ["", "../outside", "a/missing"]
    for number in 0..12 {
      (folder, target) = (pick(edit rng, folders + [""]), pick(edit rng, targets))
      up = "../".repeat(folder.count("/"))
      nearby = if target.strip_prefix(folder) is some(rest) and rest != "" {
        Text(rest)
      } else {
        "{up}{target}"
      }

      text = pick(edit rng, [nearby, "{up}../machine/{target}", "{top}/{target}"])
      path = "{folder}link{number}.{pick(edit rng, ["gc", "lc"])}"
      if text == "" { continue }
      make_link(path, text)
      if real_path(path) is not none { links.push((path, text, target)) }
    }

    // A link can be where the releases would stop protecting a file.
    result = run_command("upgrade machine releases --from 0 --all")
    if result.stderr.contains("would stop protecting") { return }
    expect result.exit_code == 0

    broken = links.filter(((path, _, target)) => not case.still_leads_to(path, target)).sorted()
    expect result.stdout.lines().filter(line => line.starts_with("Check: ")).map(line => Text(line))
      == broken.map(
        ((path, text, _)) => "Check: {path} is a link to {text}, and the upgrade will break it"
      )
  })
}

// An upgrade or a rollback of a generated folder makes about this many file operations.
const typical_operations = 500

type Command = upgrade | rollback
type Commands = List<Command> where it.size <= 4

test "however many runs are killed, the next one finishes or undoes the upgrade" (
  seed: u64,
  killed: Commands,
  goes_forward: Bool,
) with scenarios {
  with_case(seed, case => {
    // Only a folder that needs no --from can be sent back and forth by the same two commands.
    planned = run_command("preview machine releases").stdout
    if case.has_lookalike() or not planned.starts_with("Layout: release 0") { return }

    var rng = random.new(seed)
    for command in [Command.upgrade] + killed {
      arguments = if command is :upgrade { "upgrade machine releases" } else { "rollback machine" }
      kill_at(1 + rng.below(typical_operations), arguments)
      expect_somewhere(case.original.files.values())
    }

    expect_recovery_to(if goes_forward { case.after } else { case.before }, goes_forward)
  })
}
