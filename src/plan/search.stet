// Finds the least plan, or else a conflict that no allowance can mend.
part of plan

fn search(requirements: [Requirement], allowed: [Give], step_count: Size) -> Remedy {
  proved require every requirement in requirements { requirement.is_among(step_count) }
  proved require are_ends_of(allowed, requirements)
  proved require every give in allowed { give.is_in_whole_blocks() and not give.stretches }
  claim result.is_right_for(requirements, allowed, step_count)
  claim if result is :no_plan(reasons) { is_real_conflict(reasons, widened(requirements, allowed)) }

  widest = widened(requirements, allowed)
  var draft = match settle(widest, step_count) {
    :workable(windows) => Draft(widest, windows.earliest)
    :conflict(reasons) => {
      prove every plan: [Give] { not is_a_plan(plan, requirements, allowed) } by {
        using_all_loses_nothing(plan, requirements, allowed)
      }

      return :no_plan(reasons)
    }
  }

  var plan = least_plan(edit draft, requirements, allowed)
  move_whole_or_stretch(edit plan, edit draft, requirements)
  prove works_if(plan, draft.schedule, requirements)
  proof needed_is_least(plan, requirements, allowed)
  prove every schedule: [Int] {
    is_workable(schedule, as_printed(plan, requirements)) == draft.allows(schedule)
  } by {
    moving_whole_loses_nothing(plan, requirements, allowed, schedule)
  }

  :plan(plan, windows_of(carried_out(plan, requirements), step_count))
}

// Starts with every allowance used in full, and cuts each back as far as it can go, last first.
fn least_plan(edit draft: Draft, requirements: [Requirement], allowed: [Give]) -> List<Give> {
  proved require every requirement in requirements { requirement.is_among(draft.schedule.size) }
  proved require are_ends_of(allowed, requirements)
  proved require every give in allowed { give.is_in_whole_blocks() }
  proved require is_draft_of(draft, allowed, requirements)
  claim is_draft_of(draft, result, requirements) and draft.schedule.size == old draft.schedule.size
  claim is_a_plan(result, requirements, allowed)
  claim every at, give in result { give.stretches == allowed[at].stretches }
  claim every at in 0..result.size { is_needed(at, result, requirements, allowed) }

  var plan = copy allowed
  for at in reverse 0..plan.size {
    invariant is_within(plan, allowed) and is_draft_of(draft, plan, requirements)
    invariant every waiting in 0..at { plan[waiting] == allowed[waiting] }

    // Cutting back an earlier give never lets a later one do with less.
    invariant every done in at..plan.size { is_needed(done, plan, requirements, allowed) }

    plan[at].minutes = draft.approach(plan[at].side()).round_up(plan[at].block)
    draft.add(plan[at].moved_side())
    prove is_needed(at, plan, requirements, allowed)
  }

  plan
}

// An `at` or an `exactly` that gives moves whole, unless a block would carry it past every minute
// that works. Then it's marked to stretch into a range instead. The most willing are tried first.
fn move_whole_or_stretch(edit plan: List<Give>, edit draft: Draft, requirements: [Requirement]) {
  proved require every requirement in requirements { requirement.is_among(draft.schedule.size) }
  proved require are_ends_of(plan, requirements) and every give in plan { not give.stretches }
  proved require is_draft_of(draft, plan, requirements)
  claim has_same_amounts(plan, old plan)
  claim every schedule: [Int] {
    draft.allows(schedule)
      == (works_if(plan, schedule, requirements) and every give in plan { lands(give, schedule) })
  }

  claim every give in plan {
    if give.stretches { has_to_stretch(give, draft) }
  }

  for at in 0..plan.size {
    invariant every schedule: [Int] {
      draft.allows(schedule)
        == ((old draft).allows(schedule) and every done in 0..at { lands(plan[done], schedule) })
    }

    // This also skips an `at` or an `exactly` in blocks of 1m, which always moves whole. The plan
    // gives it no minute to spare, so every schedule already goes all the way to its new time.
    if not plan[at].can_overshoot() { continue }

    // The other end follows if a schedule can go all the way to the one that moved.
    side = plan[at].moved_side()
    other_side = Link { ..side, from: side.to, to: side.from, minutes: -side.minutes }
    if draft.approach(other_side) == 0 { draft.add(other_side) } else { plan[at].stretches = true }
  }
}

// What's required once the plan has been carried out. This is checked against `as_printed`, so it
// mustn't share code with it.
fn carried_out(plan: [Give], requirements: [Requirement]) -> List<Requirement> {
  claim result == as_printed(plan, requirements)

  used = plan.filter(give => give.minutes > 0)
  untouched = requirements.filter(known => not used.any(give => give.requirement == known))
  used.map(give => give.amended()) + untouched
}

// The draft's limits are the requirements, each widened by what it gives in this plan.
spec fn is_draft_of(draft: Draft, plan: [Give], requirements: [Requirement]) -> Bool {
  every schedule: [Int] {
    draft.allows(schedule) == works_if(plan, schedule, requirements)
  }
}

spec fn has_same_amounts(plan: [Give], other: [Give]) -> Bool {
  plan.size == other.size
    and every at, give in plan { give == Give { ..other[at], stretches: give.stretches } }
}

// If a block moves this requirement whole, the schedule goes all the way with it.
spec fn lands(give: Give, schedule: [Int]) -> Bool {
  if give.can_overshoot() and not give.stretches { give.overrun(schedule) == give.minutes }
}

spec fn has_to_stretch(give: Give, draft: Draft) -> Bool {
  give.can_overshoot() and every schedule: [Int] {
    if draft.allows(schedule) { give.overrun(schedule) != give.minutes }
  }
}

// No schedule can do with a block less of this give, unless it takes more of a later one.
spec fn is_needed(at: Int, plan: [Give], requirements: [Requirement], allowed: [Give]) -> Bool {
  0 <= at < plan.size and every schedule: [Int] {
    if works_if(allowed, schedule, requirements) and every later in at + 1..plan.size {
      plan[later].overrun(schedule) <= plan[later].minutes
    } {
      plan[at].minutes - plan[at].block < max(plan[at].overrun(schedule), 0)
    }
  }
}
