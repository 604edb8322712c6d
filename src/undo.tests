import ./access { Access }
import ./record { Folder, Item }
import ./samples { tree_of }

// The upgrade moved cal/lamp to unit/lamp, and replaced unit.ini.
fn forecast_for(listing: Str) -> Forecast {
  access = Access { mode: 0o755, user: 0, group: 0 }
  changes = Changes {
    release: "2.0",
    items: [
      Item { before: "cal/lamp", after: "unit/lamp" },
      Item { before: "unit.ini", digest: "v1" },
      Item { after: "unit.ini", digest: "v2" },
    ],
    old_folders: [Folder { path: "cal", access }],
    new_folders: [Folder { path: "unit", access }],
  }

  forecast(
    changes,
    Lookback.of(changes, :no_upgrade, []),
    [:after, :held, :after],
    tree_of(listing),
    true,
  )
}

test "nothing stops a rollback if only a moved file has been edited" {
  expect forecast_for("unit/lamp=recalibrated unit.ini=v2")
    == Forecast { obstacles: [], gone: [], left_behind: [] }
}

test "an installed file that has been edited stops a rollback" {
  expect forecast_for("unit/lamp=a unit.ini=mine").obstacles == [:edited("unit.ini")]
}

test "anything new where an old file or folder was stops a rollback" {
  expect forecast_for("unit/lamp=a cal/lamp=new").obstacles == [:in_the_way("cal/lamp")]
  expect forecast_for("unit/lamp=a cal/lamp/").obstacles == [:in_the_way("cal/lamp")]
  expect forecast_for("unit/lamp=a cal=new").obstacles == [:in_the_way("cal")]
}

test "files that were deleted or made since are reported" {
  expect forecast_for("unit/oven=new notes=new")
    == Forecast { obstacles: [], gone: ["cal/lamp"], left_behind: ["unit/oven"] }
}
