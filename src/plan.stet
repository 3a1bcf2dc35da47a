// After a "No": the least that has to give for the whole order to be workable.
import ./allowance { Give, widened }
import ./order { Order }
import ./requirement { Requirement }
import ./trial { closest_schedule, settle, windows_of }
import ./verdict { Reason, Windows }

// A plan has a give for each allowance that applies, with 0 minutes if it isn't used.
pub type Remedy = plan(gives: List<Give>, Windows) | no_plan(List<Reason>)

// Returns none if no allowance applies.
pub fn Remedy.of(order: Order) -> Remedy? {
  if order.allowances.is_empty() { return none }
  requirements = order.final_requirements()
  allowed = order.allowances.filter_map(allowance => allowance.in_full(requirements))
  if allowed.is_empty() { return none }

  search(requirements, allowed, order.steps.size)
}

fn search(requirements: [Requirement], allowed: [Give], step_count: Size) -> Remedy {
  if settle(widened(requirements, allowed), step_count) is :conflict(reasons) {
    return :no_plan(reasons)
  }

  plan = least_plan(requirements, allowed, step_count)
  :plan(plan, windows_of(widened(requirements, plan), step_count))
}

// Starts with every allowance used in full, and cuts each back as far as it can go, last first.
fn least_plan(requirements: [Requirement], allowed: [Give], step_count: Size) -> List<Give> {
  var plan = copy allowed
  for at in reverse 0..plan.size {
    side = plan[at].side()
    schedule = closest_schedule(side, widened(requirements, plan), step_count)
    plan[at].minutes = side.missed_by(schedule)
  }

  plan
}
