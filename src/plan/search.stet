// Finds the least plan, or else a conflict that no allowance can mend.
part of plan

fn search(requirements: [Requirement], allowed: [Give], step_count: Size) -> Remedy {
  proved require every requirement in requirements { requirement.is_among(step_count) }
  proved require are_ends_of(allowed, requirements)
  proved require every give in allowed { give.is_in_whole_blocks() and not give.stretches }
  claim result.is_right_for(requirements, allowed, step_count)
  claim if result is :no_plan(reasons) { is_real_conflict(reasons, widened(requirements, allowed)) }

  widest = widened(requirements, allowed)
  var draft = match settle(widest, step_count) {
    :workable(windows) => Draft(widest, windows.earliest)
    :conflict(reasons) => {
      prove every plan: [Give] { not is_a_plan(plan, requirements, allowed) } by {
        using_all_loses_nothing(plan, requirements, allowed)
      }

      return :no_plan(reasons)
    }
  }

  var plan = least_plan(edit draft, requirements, allowed)
  required = move_whole_or_stretch(edit plan, edit draft, requirements)
  windows = windows_of(required, step_count)
  proof needed_is_least(plan, requirements, allowed)
  prove every schedule: [Int] {
    is_workable(schedule, as_printed(plan, requirements)) == is_workable(schedule, required)
  } by {
    moving_whole_loses_nothing(plan, requirements, allowed, schedule)
  }

  :plan(plan, windows)
}

// Starts with every allowance used in full, and cuts each back as far as it can go, last first.
fn least_plan(edit draft: Draft, requirements: [Requirement], allowed: [Give]) -> List<Give> {
  proved require every requirement in requirements { requirement.is_among(draft.schedule.size) }
  proved require are_ends_of(allowed, requirements)
  proved require is_within(allowed, allowed) and is_draft_of(draft, allowed, requirements)
  claim is_draft_of(draft, result, requirements) and draft.schedule.size == old draft.schedule.size
  claim is_a_plan(result, requirements, allowed)
  claim every at, give in result { give.stretches == allowed[at].stretches }
  claim every at in 0..result.size { is_needed(at, result, requirements, allowed) }

  var plan = copy allowed
  for at in reverse 0..plan.size {
    invariant is_within(plan, allowed) and is_draft_of(draft, plan, requirements)
    invariant every waiting in 0..at { plan[waiting] == allowed[waiting] }

    // Cutting back an earlier give never lets a later one do with less.
    invariant every done in at..plan.size { is_needed(done, plan, requirements, allowed) }

    plan[at].minutes = draft.approach(plan[at].side()).round_up(plan[at].block)
    draft.add(plan[at].moved_side())
    prove is_needed(at, plan, requirements, allowed)
  }

  plan
}

// A block may carry an `at` or an `exactly` so far that the order isn't workable, and then it has
// to stretch instead. Returns what the plan then requires.
fn move_whole_or_stretch(
  edit plan: List<Give>,
  edit draft: Draft,
  requirements: [Requirement],
) -> List<Requirement> {
  spec step_count = (old draft).schedule.size
  proved require every requirement in requirements { requirement.is_among(step_count) }
  proved require are_ends_of(plan, requirements) and every give in plan { not give.stretches }
  proved require is_draft_of(draft, plan, requirements)
  claim has_same_amounts(plan, old plan)
  claim every requirement in result { requirement.is_among(step_count) }
  claim any schedule: [Int] { is_workable(schedule, result) }
  claim every schedule: [Int] {
    is_workable(schedule, result)
      == (works_if(plan, schedule, requirements) and every give in plan { lands(give, schedule) })
  }

  claim every give in plan {
    if give.stretches { has_to_stretch(give, result) }
  }

  var required = widened(requirements, plan)
  for at in 0..plan.size {
    invariant every requirement in required { requirement.is_among(step_count) }
    invariant every schedule: [Int] { draft.allows(schedule) == is_workable(schedule, required) }
    invariant every schedule: [Int] {
      is_workable(schedule, required)
        == (works_if(old plan, schedule, requirements)
          and every done in 0..at { lands(plan[done], schedule) })
    }

    if not plan[at].can_overshoot() { continue }

    // The other end follows if a schedule can go all the way to the one that moved.
    side = plan[at].moved_side()
    other_side = Link { ..side, from: side.to, to: side.from, minutes: -side.minutes }
    if draft.approach(other_side) == 0 {
      draft.add(other_side)
      required.push(plan[at].amended())
    } else {
      plan[at].stretches = true
    }
  }

  required
}

spec fn is_draft_of(draft: Draft, plan: [Give], requirements: [Requirement]) -> Bool {
  every schedule: [Int] {
    draft.allows(schedule) == works_if(plan, schedule, requirements)
  }
}

spec fn has_same_amounts(plan: [Give], other: [Give]) -> Bool {
  plan.size == other.size
    and every at, give in plan { give == Give { ..other[at], stretches: give.stretches } }
}

// If a block moves this requirement whole, the schedule goes all the way with it.
spec fn lands(give: Give, schedule: [Int]) -> Bool {
  if give.can_overshoot() and not give.stretches { give.overrun(schedule) == give.minutes }
}

spec fn has_to_stretch(give: Give, required: [Requirement]) -> Bool {
  give.can_overshoot() and every schedule: [Int] {
    if is_workable(schedule, required) { give.overrun(schedule) != give.minutes }
  }
}

// No schedule can do with a block less of this give, unless it takes more of a later one.
spec fn is_needed(at: Int, plan: [Give], requirements: [Requirement], allowed: [Give]) -> Bool {
  0 <= at < plan.size and every schedule: [Int] {
    if works_if(allowed, schedule, requirements) and every later in at + 1..plan.size {
      plan[later].overrun(schedule) <= plan[later].minutes
    } {
      plan[at].minutes - plan[at].block < max(plan[at].overrun(schedule), 0)
    }
  }
}
