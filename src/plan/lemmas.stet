// Why the plan that search.stet finds is a right one.
part of plan

proof fn using_all_loses_nothing(plan: [Give], requirements: [Requirement], allowed: [Give]) {
  claim every schedule: [Int] {
    if is_within(plan, allowed) and works_if(plan, schedule, requirements) {
      works_if(allowed, schedule, requirements)
    }
  }
}

proof fn needed_is_least(plan: [Give], requirements: [Requirement], allowed: [Give]) {
  require is_within(plan, allowed)
  require every at in 0..plan.size { is_needed(at, plan, requirements, allowed) }
  claim is_least(plan, requirements, allowed)
}

// Every schedule uses some of the last block that a least plan gives. Where that's one minute, no
// schedule is lost when the other end follows.
proof fn moving_whole_loses_nothing(
  plan: [Give],
  requirements: [Requirement],
  allowed: [Give],
  schedule: [Int],
) {
  require is_a_plan(plan, requirements, allowed), are_ends_of(allowed, requirements)
  require every at in 0..plan.size { is_needed(at, plan, requirements, allowed) }
  claim is_workable(schedule, as_printed(plan, requirements))
    == (works_if(plan, schedule, requirements) and every give in plan { lands(give, schedule) })

  if works_if(plan, schedule, requirements) {
    // The schedule is within a block of each end that has moved.
    prove every at, give in plan {
      if give.minutes > 0 { give.overrun(schedule) > give.minutes - give.block >= 0 }
    } by {
      prove is_needed(at, plan, requirements, allowed)  // Or else less would have done.
    }
  }

  if is_workable(schedule, as_printed(plan, requirements)) {
    printed_numbers_give_no_more(plan, requirements, schedule)
  }
}

proof fn printed_numbers_give_no_more(plan: [Give], requirements: [Requirement], schedule: [Int]) {
  require are_ends_of(plan, requirements), is_workable(schedule, as_printed(plan, requirements))
  claim works_if(plan, schedule, requirements)

  prove every give in plan {
    if give.minutes > 0 { give.amended().is_met(schedule) }
  }

  prove every requirement in requirements {
    requirement.is_met(schedule)
      or any give in plan { give.requirement == requirement and give.minutes > 0 }
  }
}
