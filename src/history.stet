// All the releases, from the oldest to the newest. Other modules name a release by its index here.
import ./release { Digest, Invalid, Release, mistake_between }

// One version of a factory file.
pub data Version { path: Text, digest: Digest }

pub type History {
  pub readonly releases: List<Release>,

  // For each release, the factory versions that it or an earlier one shipped, at the paths that
  // they'd have in its layout.
  pub readonly versions: List<Set<Version>>,
}
  claim @releases.size > 0 and @versions.size == @releases.size

// Each release names the one that it follows, so that one that's missing can't go unnoticed.
fn in_order(releases: [Release]) -> List<Release> {
  var names = Set<Text>()
  for release in releases {
    if not names.add(release.name()) {
      fail Invalid { message: "two releases are named {release.name()}" }
    }
  }

  for release in releases {
    if release.layout.follows is some(previous) and not names.has(previous) {
      fail Invalid { message: "release {release.name()} follows {previous}, which is missing" }
    }
  }

  var ordered = List<Release>(), previous: Text? = none
  while ordered.size < releases.size {
    [next] = releases.filter(release => release.layout.follows == previous) else {
      after = if previous is some(name) { "follow {name}" } else { "come first" }
      fail Invalid { message: "exactly one release has to {after}" }
    }

    previous = next.layout.release
    ordered.push(next)
  }

  ordered
}

fn check_changes(releases: [Release]) {
  for index, release in releases {
    mistake = if index > 0 {
      mistake_between(releases[index - 1].layout, release.layout)
    } else if not release.layout.changes.is_empty() {
      "the first release can't have changes"
    } else {
      none
    }

    if mistake is some(text) { fail Invalid { message: "release {release.name()}: {text}" } }
  }
}

fn versions_after(earlier: Set<Version>, release: Release) -> Set<Version> {
  var versions = Set<Version>()
  for version in earlier {
    versions.add(Version { path: release.layout.route(version.path), digest: version.digest })
  }

  for path, digest in release.factory { versions.add(Version { path, digest }) }
  versions
}

pub fn History.of(unordered: [Release]) -> History {
  releases = in_order(unordered)
  if releases.is_empty() { fail Invalid { message: "there are no releases" } }
  check_changes(releases)

  var versions = List<Set<Version>>()
  for release in releases {
    versions.push(versions_after(versions.last() else Set(), release))
  }

  History { releases, versions }
}

pub fn History.newest(self) -> Size { @releases.size - 1 }

pub fn History.name(self, index: Size) -> Str { @releases[index].name() }

pub fn History.find(self, name: Str) -> Size? {
  @releases.find_where(release => release.name() == name)
}

// Returns where a file that's at `path` in the layout `from` belongs in the layout `to`.
pub fn History.carry(self, path: Str, from: Size, to: Size) -> Text {
  var place: Text = path
  for index in from..to { place = @releases[index + 1].layout.route(place) }
  place
}
