// Sets up a generated machine, for the generated_*.tests that run the real commands on one and
// compare the disk with the model.
import io
import random
import server/scenarios { main_host, run_command, write_file }
import ./generators { contest_copies, random_folder, random_history }
import ./machine { write_releases }
import ./main
import ./model {
  Folder, model_folders, model_has_namesake, model_is_mixed, model_place, model_protects,
  model_route, model_upgrade,
}
import ./release { Release }

pub data Case { original: Folder, before: List<Text>, after: List<Text>, releases: List<Release> }

pub fn file_entries(files: Map<Text, Text>) -> List<Text> {
  files.map((path, contents) => "{path}: {contents}").sorted()
}

pub fn entries(folder: Folder, release: Release) -> List<Text> {
  (file_entries(folder.files) + model_folders(folder, release).map(path => "{path}/")).sorted()
}

// Whether the upgrade puts a customer's file just where an earlier release shipped those bytes.
pub fn Case.has_lookalike(self) -> Bool {
  newest = @releases[@releases.size - 1].factory
  @releases.any(release => {
    release.factory.any((path, contents) => {
      newest.get(path) != contents and @after.has("{path}: {contents}")
    })
  })
}

// Has each release ship a new version of the defaults before it, wherever those are still defaults.
fn renew_defaults(edit releases: List<Release>) {
  for index in 1..releases.size {
    for path in releases[index - 1].factory.keys() {
      to = model_route(releases[index], path)
      if not model_protects(releases[index], to) { releases[index].factory[to] = "v{index}" }
    }
  }
}

// Sets up a machine at release 0, which the model is able to upgrade.
pub fn with_case(
  seed: u64,
  renews_defaults: Bool = false,
  contests_copies: Bool = false,
  scene: fn(Case),
) {
  var rng = random.new(seed)
  loop {
    var releases = copy random_history(edit rng, 2 + rng.below(3)).releases
    if renews_defaults { renew_defaults(edit releases) }
    var original = random_folder(edit rng, releases[0])
    if contests_copies { contest_copies(edit rng, edit releases, edit original) }
    expected = model_upgrade(releases, original) else continue
    case = Case {
      original,
      before: entries(original, releases[0]),
      after: entries(expected, releases[releases.size - 1]),
      releases,
    }

    return scenarios.run(main.main, autostart: false, () => {
      write_releases(releases)
      main_host().run_function(() => {
        folder = io.Folder.open_or_create("machine")
        for path in model_folders(original, releases[0]) { folder.make_folders(path) }
      })

      for path, contents in original.files { write_file("machine/{path}", contents) }
      scene(case)
    })
  }
}

pub fn Case.place_of(self, path: Str) -> Text { model_place(@releases, path) }

// Whether the folder, whose path ends with a slash, is reused or mixed.
pub fn Case.reuses(self, folder: Str) -> Bool {
  @place_of(folder) != folder
    or model_is_mixed(@releases, @original, folder)
    or model_has_namesake(@releases, folder)
}

// Upgrades, and returns whether that left a record.
pub fn is_recorded(options: Str) -> Bool {
  run_command("upgrade machine releases {options}").stdout.contains("The rollback record is in")
}
