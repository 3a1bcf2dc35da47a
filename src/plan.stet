// After a "No": the least that has to give for the whole order to be workable. This file says what
// a right plan is, and plan/search.stet finds one.
import ./allowance { Give, all_in_full, allows_no_end_twice, are_ends_of, widened, works_if }
import ./draft { Draft }
import ./order { Order }
import ./requirement { Link, Requirement, is_workable }
import ./trial { settle, windows_of }
import ./verdict { Reason, Windows, is_one_loop, is_real_conflict }

part plan/search, plan/lemmas

// A plan has a give for each allowance that applies, with 0 minutes if it isn't used.
pub type Remedy = plan(gives: List<Give>, Windows) | no_plan(List<Reason>)

pub spec fn Remedy.is_right_for(
  self,
  requirements: [Requirement],
  allowed: [Give],
  step_count: Int,
) -> Bool {
  match self {
    :plan(plan, windows) => is_within(plan, allowed)
      and is_least(plan, requirements, allowed)
      and stretches_only_if_needed(plan, requirements)
      and windows.earliest.size == step_count
      and windows.are_exact(as_printed(plan, requirements))
    :no_plan(reasons) => is_one_loop(reasons)
      and every plan: [Give] { not is_a_plan(plan, requirements, allowed) }
  }
}

// Nothing gives more than it's allowed, or a part of a block.
pub spec fn is_within(plan: [Give], allowed: [Give]) -> Bool {
  plan.size == allowed.size and every at, give in plan {
    give.requirement == allowed[at].requirement
      and give.direction == allowed[at].direction
      and give.block == allowed[at].block
      and give.minutes <= allowed[at].minutes
      and give.is_in_whole_blocks()
  }
}

pub spec fn is_a_plan(plan: [Give], requirements: [Requirement], allowed: [Give]) -> Bool {
  is_within(plan, allowed) and any schedule: [Int] { works_if(plan, schedule, requirements) }
}

// Of the last allowance on which another plan differs, that plan uses more.
pub spec fn is_least(plan: [Give], requirements: [Requirement], allowed: [Give]) -> Bool {
  plan.size == allowed.size and every other: [Give] {
    if is_a_plan(other, requirements, allowed) {
      every at in 0..plan.size {
        if every later in at + 1..plan.size { other[later].minutes == plan[later].minutes } {
          plan[at].minutes <= other[at].minutes
        }
      }
    }
  }
}

// The plan's rows, and the requirements that have no row.
pub spec fn as_printed(plan: [Give], requirements: [Requirement]) -> [Requirement] {
  used = plan.filter(give => give.minutes > 0)
  used.map(give => give.amended())
    + requirements.filter(requirement => not used.any(give => give.requirement == requirement))
}

// With the other rows as they're printed, a requirement that stretches couldn't have moved whole.
pub spec fn stretches_only_if_needed(plan: [Give], requirements: [Requirement]) -> Bool {
  every give in plan {
    if give.stretches {
      give.block > 1 and every schedule: [Int] {
        if is_workable(schedule, as_printed(plan, requirements)) {
          give.overrun(schedule) != give.minutes
        }
      }
    }
  }
}

// Each of the order's allowances that applies, used in full.
pub spec fn allowed_by(order: Order) -> [Give] {
  require order.is_well_formed()

  order.allowances.filter_map(allowance => allowance.in_full(order.final_requirements()))
}

// Returns none if no allowance applies.
pub fn Remedy.of(order: Order) -> Remedy? {
  proved require order.is_well_formed() and allows_no_end_twice(order.allowances)
  claim (result is none) == allowed_by(order).is_empty()
  claim if result is some(remedy) {
    remedy.is_right_for(order.final_requirements(), allowed_by(order), order.steps.size)
  }

  claim if result is some(:no_plan(reasons)) {
    is_real_conflict(reasons, widened(order.final_requirements(), allowed_by(order)))
  }

  if order.allowances.is_empty() { return none }
  requirements = order.final_requirements()
  allowed = all_in_full(order.allowances, requirements)
  if allowed.is_empty() { return none }

  search(requirements, allowed, order.steps.size)
}
