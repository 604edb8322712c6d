// The proof that going straight to a release gives the same files as stopping at others on the way.
import ./history { History }
import ./identify { Located }
import ./outcome {
  Upgraded, are_not_past, is_customers, is_factory_file, is_kept_at, is_taken, is_upgrade, place_of,
}
import ./tree { Content }

// Whether `files` lists exactly what's in `tree`, as files of this layout.
pub spec fn lists(files: [Located], tree: Map<Text, Content>, layout: Size) -> Bool {
  (every file in files {
    file.layout == layout and tree.get(file.path) == file.content
  })
    and every path, _ in tree {
      any file in files { file.path == path }
    }
}

// A file that was kept at a stop fares from there on as it would have without the stop.
proof fn stop_is_harmless(history: History, file: Located, again: Located, target: Size) {
  require file.layout <= again.layout <= target < history.releases.size
  require is_kept_at(history, file, again.layout, again.path), again.content == file.content
  claim place_of(history, again, target) == place_of(history, file, target)
  claim is_customers(history, again, target + 1) == is_customers(history, file, target + 1)

  prove every layout in again.layout..target + 1 {
    place_of(history, again, layout) == place_of(history, file, layout)
  }
}

// A factory file or a copy that was installed at a stop is recognized when the upgrade goes on.
proof fn installed_gives_way(history: History, file: Located, target: Size) {
  require file.layout <= target < history.releases.size
  require file.content is :hashed(digest)
    and history.releases[file.layout].default_at(file.path) == digest
  claim not is_customers(history, file, target + 1)

  // It's a known version, and no release ships one in a protected folder.
  prove is_factory_file(history, file.layout, place_of(history, file, file.layout), file.content)
}

// **In turn.** Upgrading to `middle` and then to `target` is an upgrade to `target`. This can be
// applied again for each further stop.
pub proof fn two_upgrades_make_one(
  history: History,
  files: [Located],
  middle: Size,
  between: Upgraded,
  relisted: [Located],
  target: Size,
  last: Upgraded,
) {
  require middle <= target < history.releases.size, are_not_past(files, middle)
  require is_upgrade(history, files, middle, between), lists(relisted, between.files, middle)
  require is_upgrade(history, relisted, target, last)
  claim is_upgrade(history, files, target, last)

  prove every file in files {
    if is_customers(history, file, target + 1) {
      last.files.get(place_of(history, file, target)) == file.content
    }
  } by {
    prove is_customers(history, file, middle + 1)
    if relisted.first_where(each => each.path == place_of(history, file, middle)) is some(again) {
      stop_is_harmless(history, file, again, target)
    }
  }

  prove every again in relisted {
    if is_customers(history, again, target + 1) {
      any file in files {
        is_kept_at(history, file, target, place_of(history, again, target))
      }
    }
  } by {
    prove between.files.get(again.path) == again.content
    if files.first_where(each => is_kept_at(history, each, middle, again.path)) is some(file) {
      stop_is_harmless(history, file, again, target)
    } else {
      // The stop installed it, so it leaves no trace.
      installed_gives_way(history, again, target)
    }
  }
}

// **One answer.** There's only one upgrade of a folder to a release, so the direct one is that. The
// folders are taken as given, since one may have a copy's name.
pub proof fn upgrade_is_unique(
  history: History,
  files: [Located],
  target: Size,
  first: Upgraded,
  second: Upgraded,
) {
  require target < history.releases.size
  require is_upgrade(history, files, target, first), is_upgrade(history, files, target, second)
  require first.folders == second.folders
  claim first.files == second.files
}
