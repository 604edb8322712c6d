// Describes a plan, or what a rollback carries, with a line for each file.
import ./assignment { Step }
import ./history { History }
import ./layout { Kind, Layout, retired_folder }
import ./outcome { fate, is_customers, is_protected }
import ./paths { lies_in }
import ./plan { Plan }
import ./record { Carried }
import ./tree { Content }

table Role       | label: Str {
  calibration    | "calibration"
  measurement    | "measurement"
  factory        | "default"
  edited_method  | "edited method"
  edited_default | "edited default"
  own_method     | "own method"
  own_file       | "own file"
  retired        | "retired"
}

type Action = keep | move | retire | replace | remove | merge | add

data Row { role: Role, action: Action, text: Text }

fn Row.line(self) -> Text { "{@role.label.pad_end(16)}{@action.name.pad_end(9)}{@text}" }

fn Row.counting(self, count: Int) -> Row {
  Row { ..self, text: "{@text} ({count.with_noun("file", "files")})" }
}

fn sorted_lines(take rows: List<Row>) -> List<Text> {
  rows.sort_by(row => (Int(row.role), row.text[..]))
  rows.map(row => row.line())
}

spec fn is_measurement(history: History, step: Step) -> Bool {
  require step.file.layout < history.releases.size

  history.releases[step.file.layout].layout.kind_at(step.file.path) is :measurements
}

spec fn is_installed(plan: Plan, path: Text) -> Bool {
  any install in plan.installs { install.path == path }
}

// What each word promises the technician.
spec fn Action.is_true_of(self, plan: Plan, step: Step) -> Bool {
  is_moved = step.is_placed and step.destination != step.file.path
  match self {
    :keep => step.is_placed and step.destination == step.file.path
    :move => is_moved and not lies_in(step.destination, "retired")
    :retire => is_moved and lies_in(step.destination, "retired")
    :replace => not step.is_placed and is_installed(plan, step.destination)
    :remove => not step.is_placed and not is_installed(plan, step.destination)
    :merge => not step.is_placed
    :add => false
  }
}

// Whether the text begins with the file's path, and then its destination if it goes elsewhere.
spec fn names(text: [u8], step: Step, action: Action) -> Bool {
  (from, to) = (step.file.path.bytes, step.destination.bytes)
  named = if action is :remove or from == to { from } else { from + " -> " + to }
  text == named or text.starts_with(named + " (")
}

spec fn Row.describes(self, history: History, plan: Plan, step: Step) -> Bool {
  require step.file.layout <= plan.target < history.releases.size

  is_default =
    not is_customers(history, step.file, plan.target + 1) and not is_protected(history, step.file)
  @action.is_true_of(plan, step)
    and names(@text, step, @action)
    and (is_default or (@role is not :factory and @action is not :replace | :remove))
}

fn customers_role(kind: Kind, is_edited: Bool) -> Role {
  match kind {
    :calibration => :calibration
    :measurements => :measurement
    :methods => if is_edited { :edited_method } else { :own_method }
    :other => if is_edited { :edited_default } else { :own_file }
  }
}

// `factory_paths` has those of each layout. A copy's isn't one, since a file of the customer's by
// that name needn't be an edit.
fn role(history: History, step: Step, target: Size, factory_paths: [Set<Text>]) -> Role {
  require step.file.layout <= target < history.releases.size
  claim if result is :factory {
    not is_customers(history, step.file, target + 1) and not is_protected(history, step.file)
  }

  claim if result is :measurement { is_measurement(history, step) }

  file = step.file
  if fate(history, file, target) is :factory { return :factory }
  if paths.is_inside(file.path, retired_folder) { return :retired }

  is_edited = factory_paths[file.layout].has(file.path)
  customers_role(history.releases[file.layout].layout.kind_at(file.path), is_edited)
}

fn action(step: Step, role: Role, installed: Set<Text>) -> Action {
  if step.stays() { return :keep }
  if step.is_placed {
    return if paths.is_inside(step.destination, retired_folder) { :retire } else { :move }
  }

  if role is not :factory { return :merge }
  if installed.has(step.destination) { :replace } else { :remove }
}

fn arrow(from: Str, to: Str) -> Text {
  if from == to { from } else { "{from} -> {to}" }
}

fn step_text(history: History, step: Step, target: Size, action: Action) -> Text {
  claim names(result, step, action)

  if action is :remove { return step.file.path }
  text = arrow(step.file.path, step.destination)

  // derived.stet reads such lines in older records. Leave its wording alone if you change this one.
  if action is :merge { return "{text} (an identical copy goes there)" }

  release = history.releases[target]
  digest = release.factory.get(step.destination) else return text
  if not step.is_placed or step.file.content == Content.hashed(digest) { return text }
  "{text} (instead of {release.name()}'s version)"
}

fn home(layout: Layout, path: Str) -> Text { "{layout.home_of(path) else retired_folder}/" }

spec fn is_in_range(history: History, plan: Plan) -> Bool {
  plan.target < history.releases.size
    and every step in plan.steps { step.file.layout <= plan.target }
}

spec fn has_row_for(
  rows: [Row],
  history: History,
  plan: Plan,
  step: Step,
  lists_all: Bool,
) -> Bool {
  require step.file.layout <= plan.target < history.releases.size

  (any row in rows { row.describes(history, plan, step) })
    or (not lists_all and step.is_placed and is_measurement(history, step))
}

spec fn Row.is_true(self, history: History, plan: Plan) -> Bool {
  require is_in_range(history, plan)

  (@action is :add and is_installed(plan, @text))
    or any step in plan.steps { @describes(history, plan, step) }
}

spec fn Row.announces(self, plan: Plan, path: Text) -> Bool {
  (@action is :add and @text == path)
    or (@action is :replace
      and any step in plan.steps { step.destination == path and names(@text, step, :replace) })
}

// Unless `lists_all` is set, measurements are counted by folder, since there may be thousands.
fn rows_for(history: History, plan: Plan, lists_all: Bool) -> List<Row> {
  proved require is_in_range(history, plan)

  // **Each file has a true row,** apart from the measurements that are counted.
  claim every step in plan.steps { has_row_for(result, history, plan, step, lists_all) }

  // **So has each file that's installed.**
  claim every install in plan.installs {
    any row in result { row.announces(plan, install.path) }
  }

  // **A full list has no other rows.**
  claim if lists_all {
    every row in result { row.is_true(history, plan) }
  }

  target = plan.target
  factory_paths = history.factory_paths()
  installed = Set.of(plan.installs.map(install => install.path))
  var rows = List<Row>(), counted = Map<Row, Int>(), replaced = Set<Text>()
  prove every path: Text { installed.has(path) == is_installed(plan, path) }
  for done, step in plan.steps {
    invariant every each in plan.steps[..done] { has_row_for(rows, history, plan, each, lists_all) }
    invariant every path in replaced {
      any row in rows { row.announces(plan, path) }
    }

    invariant if lists_all {
      counted.is_empty() and every row in rows { row.is_true(history, plan) }
    }

    its_role = role(history, step, target, factory_paths)
    its_action = action(step, its_role, installed)
    if its_action is :replace { replaced.add(step.destination) }
    if its_role is :measurement and step.is_placed and not lists_all {
      from = home(history.releases[step.file.layout].layout, step.file.path)
      to = home(history.releases[target].layout, step.destination)
      counted.increment(Row { role: its_role, action: its_action, text: arrow(from, to) })
    } else {
      text = step_text(history, step, target, its_action)
      rows.push(Row { role: its_role, action: its_action, text })
    }
  }

  for row, count in counted { rows.push(row.counting(count)) }

  for path in installed.difference(replaced) {
    rows.push(Row { role: :factory, action: :add, text: path })
  }

  rows
}

pub fn lines(history: History, plan: Plan, lists_all: Bool) -> List<Text> {
  require plan.target < history.releases.size,
    plan.steps.all(step => step.file.layout <= plan.target)

  // The lines are just those rows.
  claim if rows_for(history, plan, lists_all) returns unsorted {
    result.size == unsorted.size
      and (every row in unsorted { result.has(row.line()) })
      and every line in result {
        any row in unsorted { row.line() == line }
      }
  }

  sorted_lines(rows_for(history, plan, lists_all))
}

spec fn Row.accounts_for(self, file: Carried) -> Bool {
  (file.from == file.to or @text.bytes == file.from.bytes + " -> " + file.to.bytes)
    and if lies_in(file.to, "retired") { @action is :retire } else { @action is :move }
}

fn carried_rows(now: Layout, before: Layout, files: [Carried], lists_all: Bool) -> List<Row> {
  // **Each carried file has a true row,** apart from the measurements that are counted.
  claim every file in files {
    (any row in result { row.accounts_for(file) })
      or (not lists_all and now.kind_at(file.from) is :measurements)
  }

  // **A full list has no other rows.**
  claim if lists_all { result.size == files.size }

  var rows = List<Row>(), counted = Map<Row, Int>()
  for file in files {
    // Only an edited default is retired, and none is in a measurement folder.
    is_edited = paths.is_inside(file.to, retired_folder)
    its_role = customers_role(now.kind_at(file.from), is_edited)
    if its_role is :measurement and not lists_all {
      text = arrow(home(now, file.from), home(before, file.to))
      counted.increment(Row { role: its_role, action: :move, text })
    } else {
      its_action: Action = if is_edited { :retire } else { :move }
      rows.push(Row { role: its_role, action: its_action, text: arrow(file.from, file.to) })
    }
  }

  for row, count in counted { rows.push(row.counting(count)) }
  rows
}

// Lists the files that a rollback takes from the layout `now` to the layout `before`.
pub fn carried_lines(now: Layout, before: Layout, files: [Carried], lists_all: Bool) -> List<Text> {
  // The lines are just those rows.
  claim if carried_rows(now, before, files, lists_all) returns unsorted {
    result.size == unsorted.size and every row in unsorted { result.has(row.line()) }
  }

  sorted_lines(carried_rows(now, before, files, lists_all))
}
