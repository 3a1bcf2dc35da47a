// An order: its steps, what's required of them at first, and how that changes during a run.
import ./allowance { Allowance }
import ./requirement { Requirement }

// `changes` are in the order that they happen. `allowances` are those that no `withdraw` ended,
// with the most willing first.
pub data Order {
  steps: List<Text> = [],
  requirements: List<Requirement> = [],
  changes: List<Change> = [],
  allowances: List<Allowance> = [],
}

// Withdraws the requirement called `name`, if there is one, and states `replacement`, if there is
// one. `tick` is the network's time, which has nothing to do with the schedule's minutes.
pub data Change { tick: Size, name: Text, replacement: Requirement? }

// It has steps, and requires nothing of a step that it doesn't have.
pub spec fn Order.is_well_formed(self) -> Bool { @steps.size > 0 and @names_only_its_steps() }

pub spec fn Order.names_only_its_steps(self) -> Bool {
  (every requirement in @requirements { requirement.is_among(@steps.size) })
    and every change in @changes {
      if change.replacement is some(replacement) { replacement.is_among(@steps.size) }
    }
}

pub spec fn in_force_after(changes: [Change], first: [Requirement]) -> [Requirement] {
  change = changes.last() else return first
  changed(in_force_after(changes[..changes.size - 1], first), change)
}

pub spec fn changed(requirements: [Requirement], change: Change) -> [Requirement] {
  kept = requirements.filter(requirement => requirement.name != change.name)
  if change.replacement is some(replacement) { kept + [replacement] } else { kept }
}

pub fn Change.applied_to(self, requirements: [Requirement]) -> List<Requirement> {
  claim result == changed(requirements, self)

  // What's withdrawn is gone, and no other requirement is lost.
  claim every left in result { left.name != @name or @replacement == left }
  claim every other in requirements { other.name == @name or result.has(other) }

  var kept = requirements.filter(requirement => requirement.name != @name)
  if @replacement is some(replacement) { kept.push(replacement) }
  kept
}

pub fn Order.final_requirements(self) -> List<Requirement> {
  proved require @names_only_its_steps()
  claim result == in_force_after(@changes, @requirements)
  claim every requirement in result { requirement.is_among(@steps.size) }

  var in_force = copy @requirements
  for change in @changes { in_force = change.applied_to(in_force) }

  in_force
}
