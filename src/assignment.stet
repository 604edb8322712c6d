// Matches the files that a folder has with those that it's to have.
import ./identify { Located }
import ./tree { Content }

// A file that isn't placed at its destination is set aside, in the rollback record.
pub data Step { file: Located, destination: Text, is_placed: Bool = false }

pub fn Step.stays(self) -> Bool { @is_placed and @destination == @file.path }

// Whether the placed steps have taken just those paths of `upgraded` that aren't in `unfilled`,
// each one once and with the right contents.
pub spec fn shares_out(
  steps: [Step],
  upgraded: Map<Text, Content>,
  unfilled: Map<Text, Content>,
) -> Bool {
  (every path, content in unfilled { upgraded.get(path) == content })
    and (every path, _ in upgraded { unfilled.has(path) or is_filled(steps, path) })
    and (every step in steps {
      if step.is_placed {
        upgraded.get(step.destination) == step.file.content and not unfilled.has(step.destination)
      }
    })
    and places_once(steps)
}

pub spec fn is_filled(steps: [Step], path: Text) -> Bool {
  any step in steps { step.is_placed and step.destination == path }
}

pub spec fn places_once(steps: [Step]) -> Bool {
  every i in 0..steps.size {
    every j in 0..i {
      not (steps[i].is_placed
        and steps[j].is_placed
        and steps[i].destination == steps[j].destination)
    }
  }
}

// Says which present file is to be which upgraded one.
pub type Assignment {
  pub readonly upgraded: Map<Text, Content>,
  pub readonly steps: List<Step>,
  pub readonly unfilled: Map<Text, Content>,  // These have to be installed.
}
  claim shares_out(@steps, @upgraded, @unfilled)

// Places the file if it has the contents that its destination is still waiting for.
fn Assignment.offer(edit self, index: Size) {
  require index < @steps.size
  claim identical(@upgraded, old @upgraded) and have_same_files(@steps, old @steps)
  claim @unfilled.get(@steps[index].destination) != @steps[index].file.content
  claim every path, content in @unfilled { (old @unfilled).get(path) == content }

  step = @steps[index]
  if @unfilled.get(step.destination) != step.file.content { return }
  _ = @unfilled.swap_remove(step.destination)
  @steps[index].is_placed = true
}

pub spec fn have_same_files(steps: [Step], others: [Step]) -> Bool {
  steps.size == others.size and every i in 0..steps.size {
    steps[i].file == others[i].file and steps[i].destination == others[i].destination
  }
}

// Gives each upgraded file to one of the present files that has its contents and belongs at its
// path, if there is one. A file that's already there comes first.
pub fn assign(steps: [Step], upgraded: Map<Text, Content>) -> Assignment {
  require steps.all(step => not step.is_placed)
  claim identical(result.upgraded, upgraded) and have_same_files(result.steps, steps)
  claim every step in result.steps { result.unfilled.get(step.destination) != step.file.content }

  var assignment = Assignment { upgraded, steps: copy steps, unfilled: upgraded }
  for index, step in steps {
    if step.destination == step.file.path { assignment.offer(index) }
  }

  for index in 0..steps.size {
    invariant every step in steps[..index] {
      assignment.unfilled.get(step.destination) != step.file.content
    }

    assignment.offer(index)
  }

  assignment
}
