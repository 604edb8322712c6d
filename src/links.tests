import ./identify
import ./plan
import ./samples { three_releases, tree_of }
import ./tree { File }

// Whether the upgrade breaks this link, in a folder that an installer has left halfway. The command
// line calls the folder /lab, which is a link to /disk/lab.
fn breaks(path: Str, text: Str) -> Bool {
  history = three_releases()
  var tree = tree_of(
    "cal/lamp=a unit/cal/lamp=a data/run/trace=b config/unit.ini=unit0 macros/purge=purge0 "
      + "macros/night=c methods/blank.gc=blank0 methods/gc/blank.gc=edited methods/notes=d"
  )
  tree.files.push(File { path: "data/latest", content: :link(0) })
  tree.files.push(File { path, content: :link(1) })
  present = identify.identify(history, tree)
  made = plan.make(history, present, tree.folders, 2)
  top = Top { real: "/disk/lab", given: "/lab" }
  not broken_by(history, present, made, top, [Link { path, text }]).is_empty()
}

test breaks {
  // It moves along with its target, with a copy that stands for it, or with its replacement.
  "data/x", "./run//trace"           => false
  "macros/x", "night"                => false
  "cal/x", "lamp"                    => false
  "config/x", "unit.ini"             => false
  "x", "unit/cal/lamp"               => false

  // Its target is moved, is removed, or gives way to a file of the customer's.
  "x", "config/unit.ini"             => true
  "macros/x", "purge"                => true
  "methods/x.gc", "blank.gc"         => true

  // A folder is followed by what's in it, and its name may then be another's.
  "x", "methods/"                    => false
  "x", "data"                        => true
  "cal/x", "."                       => false
  "cal/x", ".."                      => true

  // Absolute paths, and those that leave the data folder.
  "cal/x", "/disk/lab/methods/notes" => false
  "cal/x", "/disk/lab/cal/lamp"      => true
  "cal/x", "/lab/cal/lamp"           => true
  "cal/x", "/disk/lab2/cal/lamp"     => false
  "data/x", "../../shared"           => false
  "cal/x", "../../shared"            => true
  "cal/x", "../../../../../shared"   => false
  "x", "../lab/cal/lamp"             => true
  "cal/x", "../.relayout/1/plan.txt" => true

  // A folder on the way has to be there, before and after.
  "x", "cal/../methods/notes"        => true
  "x", "missing/../cal/lamp"         => false
  "x", "cal/lamp/"                   => false
  "x", "cal/missing"                 => false

  // Another link counts as a thing of its own, and so does all that's behind it.
  "data/x", "latest"                 => false
  "x", "data/latest"                 => true
  "data/x", "latest/trace"           => false
  "x", "data/latest/trace"           => true
}
