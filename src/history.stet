// All the releases, from the oldest to the newest. Other modules name a release by its index here.
import ./paths { lies_in }
import ./release { Digest, Invalid, Release, mistake_between }
import ./tree { folders_holding }

// One version of a factory file.
pub data Version { path: Text, digest: Digest }

pub type History {
  pub readonly releases: List<Release>,

  // For each release, the factory versions that it or an earlier one shipped, at the paths that
  // they and their copies would have in its layout.
  pub readonly versions: List<Set<Version>>,
}
  claim @releases.size > 0 and @versions.size == @releases.size
  claim every index in 0..@releases.size { lists_versions(@releases, @versions, index) }
  claim every release in @releases { ships_nothing_protected(release) }
  claim every release in @releases { can_be_installed(release) }

// Whether one tree can hold all of the release's folders and factory files.
pub spec fn can_be_installed(release: Release) -> Bool {
  every path, _ in release.factory {
    (every folder, _ in release.layout.folders { folder != path and not lies_in(folder, path) })
      and every other, _ in release.factory { not lies_in(other, path) }
  }
}

pub spec fn ships_nothing_protected(release: Release) -> Bool {
  every path, _ in release.factory { not release.layout.protects(path) }
}

// A version is known if this release ships it or would copy it there, or if it was known before, at
// a path that leads here.
spec fn lists_versions(releases: [Release], versions: [Set<Version>], index: Int) -> Bool {
  require 0 <= index < releases.size, versions.size == releases.size

  earlier = if index == 0 { Set<Version>() } else { versions[index - 1] }
  follows_from(earlier, releases[index], versions[index])
}

pub spec fn follows_from(earlier: Set<Version>, release: Release, versions: Set<Version>) -> Bool {
  (every path: Text {
    if release.default_at(path) is some(digest) { versions.has(Version { path, digest }) }
  }) and every version in versions { comes_from(earlier, release, version) }
}

spec fn comes_from(earlier: Set<Version>, release: Release, version: Version) -> Bool {
  release.default_at(version.path) == version.digest or any known in earlier {
    known.digest == version.digest and release.layout.route(known.path) == version.path
  }
}

// Each release names the one that it follows, so that one that's missing can't go unnoticed.
fn in_order(releases: [Release]) -> List<Release> {
  var names = Set<Text>()
  for release in releases {
    if not names.add(release.name()) {
      fail Invalid { message: "two releases are named {release.name()}" }
    }
  }

  for release in releases {
    if release.layout.follows is some(previous) and not names.has(previous) {
      fail Invalid { message: "release {release.name()} follows {previous}, which is missing" }
    }
  }

  var ordered = List<Release>(), previous: Text? = none
  while ordered.size < releases.size {
    [next] = releases.filter(release => release.layout.follows == previous) else {
      after = if previous is some(name) { "follow {name}" } else { "come first" }
      fail Invalid { message: "exactly one release has to {after}" }
    }

    previous = next.layout.release
    ordered.push(next)
  }

  ordered
}

fn check_changes(releases: [Release]) {
  for index, release in releases {
    mistake = if index > 0 {
      mistake_between(releases[index - 1].layout, release.layout)
    } else if not release.layout.changes.is_empty() {
      "the first release can't have changes"
    } else {
      none
    }

    if mistake is some(text) { fail Invalid { message: "release {release.name()}: {text}" } }
  }
}

// Such a file could never be replaced, so a machine that skipped its release would end up
// different.
fn check_factory_files(release: Release) {
  claim succeeds == ships_nothing_protected(release)

  for path, _ in release.factory {
    if release.layout.protects(path) {
      problem = "the factory file {path} is in a calibration or measurement folder"
      fail Invalid { message: "release {release.name()}: {problem}" }
    }
  }
}

fn check_installable(release: Release) {
  claim succeeds == can_be_installed(release)

  holding = folders_holding(release.layout.folders.keys() + release.factory.keys())
  for path, _ in release.factory {
    if release.layout.folders.has(path) or holding.has(path) {
      problem = "the factory file {path} would also have to be a folder"
      fail Invalid { message: "release {release.name()}: {problem}" }
    }
  }
}

fn versions_after(earlier: Set<Version>, release: Release) -> Set<Version> {
  claim follows_from(earlier, release, result)

  var versions = Set<Version>()
  for version in earlier {
    versions.add(Version { path: release.layout.route(version.path), digest: version.digest })
  }

  for path, digest in release.defaults() {
    invariant every each in versions { comes_from(earlier, release, each) }

    versions.add(Version { path, digest })
  }

  versions
}

pub fn History.of(unordered: [Release]) -> History {
  releases = in_order(unordered)
  if releases.is_empty() { fail Invalid { message: "there are no releases" } }
  check_changes(releases)
  for release in releases {
    check_factory_files(release)
    check_installable(release)
  }

  var versions = List<Set<Version>>()
  for index, release in releases {
    invariant versions.size == index
    invariant every done in 0..index {
      follows_from(
        if done == 0 { Set<Version>() } else { versions[done - 1] },
        releases[done],
        versions[done],
      )
    }

    versions.push(versions_after(versions.last() else Set(), release))
  }

  History { releases, versions }
}

pub fn History.newest(self) -> Size { @releases.size - 1 }

pub fn History.name(self, index: Size) -> Str { @releases[index].name() }

pub fn History.find(self, name: Str) -> Size? {
  @releases.find_where(release => release.name() == name)
}

// Where the releases after `from`, up to `to`, put the file at `path` if they're applied in turn.
pub spec fn History.place(self, path: Text, from: Int, to: Int) -> Text {
  require 0 <= from, to < @releases.size, path.size <= Size.max_items()
  claim result.size <= Size.max_items()

  if to <= from { path } else { @releases[to].layout.route(@place(path, from, to - 1)) }
}

pub proof fn places_compose(history: History, path: Text, from: Size, middle: Size, to: Size) {
  require from <= middle <= to < history.releases.size, path.size <= Size.max_items()
  claim history.place(path, from, to)
    == history.place(history.place(path, from, middle), middle, to)
}

// Returns where a file that's at `path` in the layout `from` belongs in the layout `to`.
pub fn History.route(self, path: Str, from: Size, to: Size) -> Text {
  require from <= to < @releases.size
  claim result == @place(path, from, to)

  var place: Text = path
  for index in from..to { place = @releases[index + 1].layout.route(place) }

  place
}

// Returns, for each layout, the paths of the factory files that it or an earlier release shipped.
pub fn History.factory_paths(self) -> List<Set<Text>> {
  var found = List<Set<Text>>()
  for release in @releases {
    routed = (found.last() else Set()).map(path => release.layout.route(path))
    found.push(Set.of(routed + release.factory.keys()))
  }

  found
}

// Whether one of the releases up to `last` lists a factory file with this checksum.
pub spec fn History.has_shipped(self, digest: Digest, last: Int) -> Bool {
  require last < @releases.size

  any index in 0..last + 1 {
    any _, listed in @releases[index].factory { listed == digest }
  }
}

pub proof fn known_versions_were_shipped(history: History, layout: Size, version: Version) {
  require layout < history.releases.size, history.versions[layout].has(version)
  claim history.has_shipped(version.digest, layout)

  if layout > 0 {
    prove every known in history.versions[layout - 1] {
      history.has_shipped(known.digest, layout - 1)
    } by {
      known_versions_were_shipped(history, layout - 1, known)
    }
  }
}
