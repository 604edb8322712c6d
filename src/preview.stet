// Describes a plan, with a line for each file.
import ./assignment { Step }
import ./history { History }
import ./layout { Layout, retired_folder }
import ./outcome { fate }
import ./paths
import ./plan { Plan }
import ./tree { Content }

table Role       | label: Str {
  calibration    | "calibration"
  measurement    | "measurement"
  factory        | "default"
  edited_method  | "edited method"
  edited_default | "edited default"
  own_method     | "own method"
  own_file       | "own file"
  retired        | "retired"
}

type Action = keep | move | retire | replace | remove | merge | add

data Row { role: Role, action: Action, text: Text }

// `factory_paths` has, for each layout, the paths at which a factory version is known.
fn role(history: History, step: Step, target: Size, factory_paths: [Set<Text>]) -> Role {
  file = step.file
  if fate(history, file, target) is :factory { return :factory }
  if paths.is_inside(file.path, retired_folder) { return :retired }

  is_edited = factory_paths[file.layout].has(file.path)
  match history.releases[file.layout].layout.kind_at(file.path) {
    :calibration => :calibration
    :measurements => :measurement
    :methods => if is_edited { :edited_method } else { :own_method }
    :other => if is_edited { :edited_default } else { :own_file }
  }
}

fn action(step: Step, role: Role, installed: Set<Text>) -> Action {
  if step.stays() { return :keep }
  if step.is_placed {
    return if paths.is_inside(step.destination, retired_folder) { :retire } else { :move }
  }

  if role is not :factory { return :merge }
  if installed.has(step.destination) { :replace } else { :remove }
}

fn arrow(from: Str, to: Str) -> Text {
  if from == to { from } else { "{from} -> {to}" }
}

fn step_text(history: History, step: Step, target: Size, action: Action) -> Text {
  if action is :remove { return step.file.path }
  text = arrow(step.file.path, step.destination)
  if action is :merge { return "{text} (an identical copy goes there)" }

  release = history.releases[target]
  digest = release.factory.get(step.destination) else return text
  if not step.is_placed or step.file.content == Content.hashed(digest) { return text }
  "{text} (instead of {release.name()}'s version)"
}

fn home(layout: Layout, path: Str) -> Text { "{layout.home_of(path) else retired_folder}/" }

// Unless `lists_all` is set, measurements are counted by folder, since there may be thousands.
pub fn lines(history: History, plan: Plan, lists_all: Bool) -> List<Text> {
  target = plan.target
  factory_paths = history.versions.map(versions => Set.of(versions.map(version => version.path)))
  installed = Set.of(plan.installs.map(install => install.path))
  var rows = List<Row>(), counted = Map<Row, Int>(), replaced = Set<Text>()
  for step in plan.steps {
    its_role = role(history, step, target, factory_paths)
    its_action = action(step, its_role, installed)
    if its_action is :replace { replaced.add(step.destination) }
    if its_role is :measurement and step.is_placed and not lists_all {
      from = home(history.releases[step.file.layout].layout, step.file.path)
      to = home(history.releases[target].layout, step.destination)
      counted.increment(Row { role: its_role, action: its_action, text: arrow(from, to) })
    } else {
      text = step_text(history, step, target, its_action)
      rows.push(Row { role: its_role, action: its_action, text })
    }
  }

  for row, count in counted {
    rows.push(Row { ..row, text: "{row.text} ({count.with_noun("file", "files")})" })
  }

  for path in installed.difference(replaced) {
    rows.push(Row { role: :factory, action: :add, text: path })
  }

  rows.sort_by(row => (Int(row.role), row.text[..]))
  rows.map(row => "{row.role.label.pad_end(16)}{row.action.name.pad_end(9)}{row.text}")
}
