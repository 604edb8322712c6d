// The owners and permissions that the real commands give to new folders.
import server/scenarios
import ./access { Access }
import ./machine { access_at, set_access, succeed, with_machine }
import ./samples { move, numbered, retire, split }

const instruments = Access { mode: 0o750, user: 1000, group: 1000 }

test "the instrument can write in a moved folder that no file goes to" with scenarios {
  releases = [
    numbered(0, "cal=calibration cal/uv=calibration"),
    numbered(1, "unit=calibration uv=calibration", [move("cal/uv", "uv"), move("cal", "unit")]),
  ]
  with_machine(releases, "cal/uv/a.cal", () => {
    set_access("machine/cal", instruments)
    succeed("upgrade machine releases")
    expect access_at("machine/unit") == instruments and access_at("machine/uv") != instruments
  })
}

test "the instrument can write in a split's part that no file matches yet, directly or in turn"
    with scenarios {
  releases = [
    numbered(0, "data"),
    numbered(1, "data data/uv", [split("data", [("*.uv", "data/uv")])]),
    numbered(2, "data uv", [move("data/uv", "uv")]),
  ]
  with_machine(releases, "data/a.ir", () => {
    set_access("machine/data", instruments)
    if each(false, true) { succeed("upgrade machine releases --to 1") }
    succeed("upgrade machine releases")
    expect access_at("machine/uv") == instruments
  })
}

test "of several folders that become one, the first listed that exists decides" with scenarios {
  releases = [
    numbered(0, "a b c"),
    numbered(1, "unit", [move("c", "unit"), move("b", "unit"), move("a", "unit")]),
  ]
  below = each("", "/run")
  with_machine(releases, "a/x a/run/x b/first/x b/run/", () => {
    set_access("machine/b{below}", instruments)
    succeed("upgrade machine releases")
    expect access_at("machine/unit{below}") == instruments
  })
}

test "a folder that's started under an old name doesn't inherit from the retired one"
    with scenarios {
  releases = [numbered(0, "a work"), numbered(1, "a", [retire("work")]), numbered(2, "a work")]
  with_machine(releases, "a/x work/y", () => {
    set_access("machine/work", instruments)
    succeed("upgrade machine releases --from 0")
    expect access_at("machine/work") == access_at("machine")
    expect access_at("machine/retired/1/work") == instruments
  })
}

test "folders that an installer has already swapped don't swap owners again" with scenarios {
  releases = [
    numbered(0, "a b c"),
    numbered(1, "a b d", [move("a", "b"), move("b", "a"), move("c", "d")], "a/x=a/x b/y=b/y"),
  ]
  with_machine(releases, "a/x b/y c/late", () => {
    set_access("machine/a", instruments)
    succeed("upgrade machine releases")
    expect access_at("machine/a") == instruments and access_at("machine/b") != instruments
  })
}
