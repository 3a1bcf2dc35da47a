import random
import ./allowance { Allowance, Direction }
import ./samples { gap, hours, two_different }
import ./solver { solve }

const step_count = 4

// Its numbers are small, so ties, equal ends and ends that stop at 0 are all common.
fn random_order(edit rng: random.Rng, largest_block: Int) -> Order {
  var order = Order { steps: List.filled_by(step_count, step => "s{step}") }
  for line in 0..step_count + 1 + rng.below(3) {
    (from, to) = two_different(edit rng, step_count)
    least = rng.below(4)
    (requirement, directions) = if line < step_count {
      (hours(line, line, least, least + rng.below(4)), [Direction.earlier, :later])
    } else {
      (gap(line, from, to, least, least + rng.below(2)), [Direction.shorter, :longer])
    }

    order.requirements.push(requirement)
    for direction in directions {
      order.allowances.push(Allowance { name: requirement.name, direction, minutes: rng.below(4) })
    }
  }

  rng.shuffle(edit order.allowances)
  order.allowances.truncate(7)
  for edit allowance in order.allowances {
    block = 1 + rng.below(largest_block)
    allowance = Allowance { ..allowance, minutes: allowance.minutes.round_up(block), block }
  }

  order
}

// The order's requirements with these amounts used, or none if an end would go below 0.
fn after_using(order: Order, amounts: [Int]) -> List<Requirement>? {
  var requirements = copy order.requirements
  for at, allowance in order.allowances {
    edit rule = try requirements.first_where(known => known.name == allowance.name)
    match allowance.direction {
      :earlier | :shorter => rule.least = (try rule.least) - amounts[at]
      :later | :longer => rule.most = (try rule.most) + amounts[at]
    }

    if (try rule.least) < 0 { return none }
  }

  requirements
}

// Tries every plan from the best to the worst, like an odometer whose first wheel turns fastest.
fn first_workable_plan(order: Order) -> List<Int>? {
  var amounts = List.filled(order.allowances.size, 0)
  loop {
    if after_using(order, amounts) is some(requirements) {
      if solve(requirements, step_count) is not none { return amounts }
    }

    var wheel = 0
    while (try amounts.get(wheel)) == order.allowances[wheel].minutes {
      amounts[wheel] = 0
      wheel += 1
    }

    amounts[wheel] += order.allowances[wheel].block
  }
}

// Returns the gives that were used, or none if there was no plan.
fn expect_best_plan(seed: Int, largest_block: Int) -> List<Give>? {
  var rng = random.new(seed)
  order = random_order(edit rng, largest_block)
  remedy = Remedy.of(order) else panic("every allowance applies")
  :plan(gives, windows) = remedy else {
    expect first_workable_plan(order) is none
    return none
  }

  expect first_workable_plan(order) == gives.map(give => Int(give.minutes))

  // The windows have to be those of the printed numbers, in which equal ends move together.
  used = gives.filter(give => give.minutes > 0)
  var amended = copy order.requirements
  for give in used { amended[give.requirement.line] = give.amended() }
  expect solve(amended, step_count) == windows

  // Equal ends part only where a block would carry the requirement too far.
  for give in used {
    row = amended[give.requirement.line]
    if give.requirement.least != give.requirement.most or row.least == row.most { continue }
    limit = if give.direction is :earlier | :shorter { row.least } else { row.most }
    moved_whole = Requirement { ..row, least: limit, most: limit }
    expect give.block > 1 and solve(amended + [moved_whole], step_count) is none
  }

  used
}

test "the plan is the one that trying every plan finds" (seed: u32) {
  for largest_block in [1, 4] { _ = expect_best_plan(seed, largest_block) }
}

test "thousands of plans are the best, and many use several allowances" {
  set_time_limit(120s)
  counts = List.filled_by(3000, seed => expect_best_plan(seed, 1)?.size)
  expect counts.count(used => used is none) > 500
  expect counts.count(used => (used else 0) > 1) > 300
}

test "thousands of plans in blocks are the best, and work even if a block overshoots" {
  set_time_limit(120s)
  plans = List.filled_by(3000, seed => expect_best_plan(seed, 4))
  expect plans.count(used => used is none) > 500
  at_risk = plans.flat_map(used => used else []).filter(give => give.can_overshoot())
  for stretches in [true, false] {
    expect at_risk.count(give => give.stretches == stretches) > 50
  }
}
