// After a "No": the least that has to give for the whole order to be workable.
import ./allowance { Give, all_in_full, allows_no_end_twice, are_ends_of, widened, works_if }
import ./draft { Draft }
import ./order { Order }
import ./requirement { Link, Requirement, is_workable }
import ./trial { settle, windows_of }
import ./verdict { Reason, Windows, is_one_loop, is_real_conflict }

// A plan has a give for each allowance that applies, with 0 minutes if it isn't used.
pub type Remedy = plan(gives: List<Give>, Windows) | no_plan(List<Reason>)

pub spec fn Remedy.is_right_for(
  self,
  requirements: [Requirement],
  allowed: [Give],
  step_count: Int,
) -> Bool {
  match self {
    :plan(plan, windows) => is_within(plan, allowed)
      and is_least(plan, requirements, allowed)
      and stretches_only_if_needed(plan, requirements)
      and windows.earliest.size == step_count
      and windows.are_exact(as_printed(plan, requirements))
    :no_plan(reasons) => is_one_loop(reasons)
      and every plan: [Give] { not is_a_plan(plan, requirements, allowed) }
  }
}

// Nothing gives more than it's allowed, or a part of a block.
pub spec fn is_within(plan: [Give], allowed: [Give]) -> Bool {
  plan.size == allowed.size and every at, give in plan {
    give.requirement == allowed[at].requirement
      and give.direction == allowed[at].direction
      and give.block == allowed[at].block
      and give.minutes <= allowed[at].minutes
      and give.is_in_whole_blocks()
  }
}

pub spec fn is_a_plan(plan: [Give], requirements: [Requirement], allowed: [Give]) -> Bool {
  is_within(plan, allowed) and any schedule: [Int] { works_if(plan, schedule, requirements) }
}

// Of the last allowance on which another plan differs, that plan uses more.
pub spec fn is_least(plan: [Give], requirements: [Requirement], allowed: [Give]) -> Bool {
  plan.size == allowed.size and every other: [Give] {
    if is_a_plan(other, requirements, allowed) {
      every at in 0..plan.size {
        if every later in at + 1..plan.size { other[later].minutes == plan[later].minutes } {
          plan[at].minutes <= other[at].minutes
        }
      }
    }
  }
}

// The plan's rows, and the requirements that have no row.
pub spec fn as_printed(plan: [Give], requirements: [Requirement]) -> [Requirement] {
  used = plan.filter(give => give.minutes > 0)
  used.map(give => give.amended())
    + requirements.filter(requirement => not used.any(give => give.requirement == requirement))
}

// With the other rows as they're printed, a requirement that stretches couldn't have moved whole.
pub spec fn stretches_only_if_needed(plan: [Give], requirements: [Requirement]) -> Bool {
  every give in plan {
    if give.stretches {
      give.block > 1 and every schedule: [Int] {
        if is_workable(schedule, as_printed(plan, requirements)) {
          give.overrun(schedule) != give.minutes
        }
      }
    }
  }
}

// Returns none if no allowance applies.
pub fn Remedy.of(order: Order) -> Remedy? {
  proved require order.is_well_formed() and allows_no_end_twice(order.allowances)
  spec in_force = order.final_requirements()
  spec in_full = order.allowances.filter_map(allowance => allowance.in_full(in_force))
  claim (result is none) == in_full.is_empty()
  claim if result is some(remedy) { remedy.is_right_for(in_force, in_full, order.steps.size) }
  claim if result is some(:no_plan(reasons)) {
    is_real_conflict(reasons, widened(in_force, in_full))
  }

  if order.allowances.is_empty() { return none }
  requirements = order.final_requirements()
  allowed = all_in_full(order.allowances, requirements)
  if allowed.is_empty() { return none }

  search(requirements, allowed, order.steps.size)
}

fn search(requirements: [Requirement], allowed: [Give], step_count: Size) -> Remedy {
  proved require every requirement in requirements { requirement.is_among(step_count) }
  proved require are_ends_of(allowed, requirements)
  proved require every give in allowed { give.is_in_whole_blocks() and not give.stretches }
  claim result.is_right_for(requirements, allowed, step_count)
  claim if result is :no_plan(reasons) { is_real_conflict(reasons, widened(requirements, allowed)) }

  widest = widened(requirements, allowed)
  var draft = match settle(widest, step_count) {
    :workable(windows) => Draft(widest, windows.earliest)
    :conflict(reasons) => {
      prove every plan: [Give] { not is_a_plan(plan, requirements, allowed) } by {
        using_all_loses_nothing(plan, requirements, allowed)
      }

      return :no_plan(reasons)
    }
  }

  var plan = least_plan(edit draft, requirements, allowed)
  required = move_whole_or_stretch(edit plan, edit draft, requirements)
  windows = windows_of(required, step_count)
  proof needed_is_least(plan, requirements, allowed)
  prove every schedule: [Int] {
    is_workable(schedule, as_printed(plan, requirements)) == is_workable(schedule, required)
  } by {
    moving_whole_loses_nothing(plan, requirements, allowed, schedule)
  }

  :plan(plan, windows)
}

// Starts with every allowance used in full, and cuts each back as far as it can go, last first.
fn least_plan(edit draft: Draft, requirements: [Requirement], allowed: [Give]) -> List<Give> {
  proved require every requirement in requirements { requirement.is_among(draft.schedule.size) }
  proved require are_ends_of(allowed, requirements)
  proved require is_within(allowed, allowed) and is_draft_of(draft, allowed, requirements)
  claim is_draft_of(draft, result, requirements) and draft.schedule.size == old draft.schedule.size
  claim is_a_plan(result, requirements, allowed)
  claim every at, give in result { give.stretches == allowed[at].stretches }
  claim every at in 0..result.size { is_needed(at, result, requirements, allowed) }

  var plan = copy allowed
  for at in reverse 0..plan.size {
    invariant is_within(plan, allowed) and is_draft_of(draft, plan, requirements)
    invariant every waiting in 0..at { plan[waiting] == allowed[waiting] }

    // Cutting back an earlier give never lets a later one do with less.
    invariant every done in at..plan.size { is_needed(done, plan, requirements, allowed) }

    plan[at].minutes = draft.approach(plan[at].side()).round_up(plan[at].block)
    draft.add(plan[at].moved_side())
    prove is_needed(at, plan, requirements, allowed)
  }

  plan
}

// A block may carry an `at` or an `exactly` so far that the order isn't workable, and then it has
// to stretch instead. Returns what the plan then requires.
fn move_whole_or_stretch(
  edit plan: List<Give>,
  edit draft: Draft,
  requirements: [Requirement],
) -> List<Requirement> {
  spec step_count = (old draft).schedule.size
  proved require every requirement in requirements { requirement.is_among(step_count) }
  proved require are_ends_of(plan, requirements) and every give in plan { not give.stretches }
  proved require is_draft_of(draft, plan, requirements)
  claim has_same_amounts(plan, old plan)
  claim every requirement in result { requirement.is_among(step_count) }
  claim any schedule: [Int] { is_workable(schedule, result) }
  claim every schedule: [Int] {
    is_workable(schedule, result)
      == (works_if(plan, schedule, requirements) and every give in plan { lands(give, schedule) })
  }

  claim every give in plan {
    if give.stretches { has_to_stretch(give, result) }
  }

  var required = widened(requirements, plan)
  for at in 0..plan.size {
    invariant every requirement in required { requirement.is_among(step_count) }
    invariant every schedule: [Int] { draft.allows(schedule) == is_workable(schedule, required) }
    invariant every schedule: [Int] {
      is_workable(schedule, required)
        == (works_if(old plan, schedule, requirements)
          and every done in 0..at { lands(plan[done], schedule) })
    }

    if not plan[at].can_overshoot() { continue }

    // The other end follows if a schedule can go all the way to the one that moved.
    side = plan[at].moved_side()
    other_side = Link { ..side, from: side.to, to: side.from, minutes: -side.minutes }
    if draft.approach(other_side) == 0 {
      draft.add(other_side)
      required.push(plan[at].amended())
    } else {
      plan[at].stretches = true
    }
  }

  required
}

spec fn is_draft_of(draft: Draft, plan: [Give], requirements: [Requirement]) -> Bool {
  every schedule: [Int] {
    draft.allows(schedule) == works_if(plan, schedule, requirements)
  }
}

spec fn has_same_amounts(plan: [Give], other: [Give]) -> Bool {
  plan.size == other.size
    and every at, give in plan { give == Give { ..other[at], stretches: give.stretches } }
}

// If a block moves this requirement whole, the schedule goes all the way with it.
spec fn lands(give: Give, schedule: [Int]) -> Bool {
  if give.can_overshoot() and not give.stretches { give.overrun(schedule) == give.minutes }
}

spec fn has_to_stretch(give: Give, required: [Requirement]) -> Bool {
  give.can_overshoot() and every schedule: [Int] {
    if is_workable(schedule, required) { give.overrun(schedule) != give.minutes }
  }
}

// No schedule can do with a block less of this give, unless it takes more of a later one.
spec fn is_needed(at: Int, plan: [Give], requirements: [Requirement], allowed: [Give]) -> Bool {
  0 <= at < plan.size and every schedule: [Int] {
    if works_if(allowed, schedule, requirements) and every later in at + 1..plan.size {
      plan[later].overrun(schedule) <= plan[later].minutes
    } {
      plan[at].minutes - plan[at].block < max(plan[at].overrun(schedule), 0)
    }
  }
}

proof fn using_all_loses_nothing(plan: [Give], requirements: [Requirement], allowed: [Give]) {
  claim every schedule: [Int] {
    if is_within(plan, allowed) and works_if(plan, schedule, requirements) {
      works_if(allowed, schedule, requirements)
    }
  }
}

proof fn needed_is_least(plan: [Give], requirements: [Requirement], allowed: [Give]) {
  require is_within(plan, allowed)
  require every at in 0..plan.size { is_needed(at, plan, requirements, allowed) }
  claim is_least(plan, requirements, allowed)
}

// Every schedule uses some of the last block that a least plan gives. Where that's one minute, no
// schedule is lost when the other end follows.
proof fn moving_whole_loses_nothing(
  plan: [Give],
  requirements: [Requirement],
  allowed: [Give],
  schedule: [Int],
) {
  require is_a_plan(plan, requirements, allowed), are_ends_of(allowed, requirements)
  require every at in 0..plan.size { is_needed(at, plan, requirements, allowed) }
  claim is_workable(schedule, as_printed(plan, requirements))
    == (works_if(plan, schedule, requirements) and every give in plan { lands(give, schedule) })

  if works_if(plan, schedule, requirements) {
    // The schedule is within a block of each end that has moved.
    prove every at, give in plan {
      if give.minutes > 0 { give.overrun(schedule) > give.minutes - give.block >= 0 }
    } by {
      prove is_needed(at, plan, requirements, allowed)  // Or else less would have done.
    }
  }

  if is_workable(schedule, as_printed(plan, requirements)) {
    printed_numbers_give_no_more(plan, requirements, schedule)
  }
}

proof fn printed_numbers_give_no_more(plan: [Give], requirements: [Requirement], schedule: [Int]) {
  require are_ends_of(plan, requirements), is_workable(schedule, as_printed(plan, requirements))
  claim works_if(plan, schedule, requirements)

  prove every give in plan {
    if give.minutes > 0 { give.amended().is_met(schedule) }
  }

  prove every requirement in requirements {
    requirement.is_met(schedule)
      or any give in plan { give.requirement == requirement and give.minutes > 0 }
  }
}
