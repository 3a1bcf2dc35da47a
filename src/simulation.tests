import ./order { Change }
import ./requirement { Minutes, Point, Requirement }
import ./samples { departing_at, gap, hours, three_steps, two_different }
import ./solver { meets, solve }
import ./verdict { Reason }

// The model tries every schedule of four steps in a day of eight minutes.
const step_count = 4
const day_length = 8

fn workable_schedules(requirements: [Requirement]) -> List<[Int; step_count]> {
  var found = List<[Int; step_count]>()
  for code in 0..day_length.pow(step_count) {
    var schedule = [0; step_count], rest = code
    for edit minute in schedule {
      minute = rest % day_length
      rest /= day_length
    }

    if requirements.all(rule => meets(schedule, rule)) { found.push(schedule) }
  }

  found
}

// The last word on each name.
fn final_requirements(order: Order) -> List<Requirement> {
  var by_name = Map<Text, Requirement?>()
  for stated in order.requirements { by_name[stated.name] = stated }
  for change in order.changes { by_name[change.name] = change.replacement }
  by_name.filter_map((_, stated) => stated)
}

// The first slots are the steps' hours, and the rest are gaps between any two steps.
fn random_requirement(edit rng: random.Rng, slot: Size, line: Size) -> Requirement {
  name = "slot{slot}"
  if slot < step_count {
    return Requirement { ..hours(line, slot, rng.below(4), day_length - 1 - rng.below(4)), name }
  }

  (from, to) = two_different(edit rng, step_count)
  least: Minutes? = if rng.chance(0.7) { rng.below(4) - 1 } else { none }
  most: Minutes? = if rng.chance(0.7) { (least else 0) + rng.below(4) } else { none }
  Requirement { ..gap(line, from, to, least, most), name }
}

// Most of its changes come before the round before them has settled, and some in the same tick.
fn random_order(edit rng: random.Rng) -> Order {
  var order = Order { steps: List.filled_by(step_count, step => "s{step}") }, tick = 0
  slot_count = step_count + rng.below(10)
  for slot in 0..slot_count {
    order.requirements.push(random_requirement(edit rng, slot, slot))
  }

  for number in 0..rng.below(6) {
    tick += if rng.chance(0.2) { 500 } else { rng.below(6) }
    slot = rng.below(slot_count + 1)
    stated = random_requirement(edit rng, slot, slot_count + number)
    is_withdrawn = slot >= step_count and rng.chance(0.5)
    order.changes.push(Change {
      tick,
      name: stated.name,
      replacement: if is_withdrawn { none } else { stated },
    })
  }

  order
}

// Half of these networks repeat messages.
fn random_conditions(edit rng: random.Rng, seed: Int) -> Conditions {
  repeat_percent = if seed % 2 == 0 { 0 } else { 1 + seed % 60 }
  Conditions { seed, loss_percent: rng.below(70), delay: 1 + rng.below(5), repeat_percent }
}

// A loop that visits nothing twice has no requirement to spare.
fn expect_simple_loop(reasons: [Reason]) {
  for at, reason in reasons {
    expect reason.link.to == reasons[(at + 1) % reasons.size].link.from
  }

  expect Set.of(reasons.map(reason => reason.link.to)).size == reasons.size
  expect reasons.sum(reason => reason.link.minutes) > 0
}

// Returns whether the order was workable.
fn expect_to_match_model(order: Order, conditions: Conditions) -> Bool {
  expect_right_verdict(run_unwatched(order, conditions).verdict, final_requirements(order))
}

fn expect_right_verdict(verdict: Verdict, requirements: [Requirement]) -> Bool {
  schedules = workable_schedules(requirements)
  match verdict {
    :workable(windows) => {
      expect not schedules.is_empty()
      for step in 0..step_count {
        for minute in -1..=day_length {
          is_offered = windows.earliest[step] <= minute <= windows.latest[step]
          expect is_offered == schedules.any(schedule => schedule[step] == minute)
        }
      }
    }
    :conflict(reasons) => {
      expect schedules.is_empty()
      expect reasons.all(reason => requirements.has(reason.requirement))
      expect_simple_loop(reasons)
    }
  }

  not schedules.is_empty()
}

test "on any network, the nodes agree with trying every schedule" (
  seed: u32,
  conditions: Conditions,
) {
  set_time_limit(120s)
  var rng = random.new(seed)
  _ = expect_to_match_model(random_order(edit rng), conditions)
}

test "thousands of orders agree with trying every schedule, and both verdicts are common" {
  set_time_limit(120s)
  var rng = random.new(1), workable = 0
  for seed in 0..3000 {
    conditions = random_conditions(edit rng, seed)
    if expect_to_match_model(random_order(edit rng), conditions) { workable += 1 }
  }

  expect 1000 < workable < 2250
}

// The simulator treats all nodes and messages alike. These moves don't: one node may stay silent,
// or a message may be held back through several rounds and then arrive again and again.
type Move = send | time_out | deliver_oldest | deliver_newest | deliver_a_copy | lose | change

fn make_move(edit network: Network, edit changes: List<Change>, move: Move, choice: Size) {
  count = network.in_flight.size
  match move {
    :send => network.send(choice % step_count)
    :time_out => network.time_out(choice % step_count)
    :deliver_oldest => if count > 0 { network.deliver(0) }
    :deliver_newest => if count > 0 { network.deliver(count - 1) }
    :deliver_a_copy => if count > 0 {
      network.repeat(choice % count)
      network.deliver(count)
    }
    :lose => if count > 0 { network.lose(choice % count) }
    :change => if changes.pop() is some(change) { network.revise(change) }
  }
}

// Every node repeats what it owes, and all the messages arrive.
fn exchange_everything(edit network: Network) {
  for step in 0..step_count {
    network.time_out(step)
    network.send(step)
  }

  while not network.in_flight.is_empty() { network.deliver(0) }
}

fn expect_to_recover(edit rng: random.Rng, moves: [(Move, u8)]) {
  order = random_order(edit rng)
  var network = Network(step_count, order.requirements), changes = order.changes.reversed()
  for (move, choice) in moves {
    make_move(edit network, edit changes, move, choice)
    if Verdict.of(network) is some(early) { _ = expect_right_verdict(early, network.requirements) }
  }

  // A round, a bound and a conflict each cross the nodes once, and each hop takes an exchange.
  for _ in 0..3 * step_count { exchange_everything(edit network) }
  verdict = Verdict.of(network) else panic("the nodes didn't settle")
  is_workable = expect_right_verdict(verdict, network.requirements)
  expect network.nodes.all(node => (node.finding is :window(_)) == is_workable)
}

test "after any moves, the nodes settle soon after the network behaves" (
  seed: u32,
  moves: List<(Move, u8)>,
) {
  set_time_limit(120s)
  var rng = random.new(seed)
  expect_to_recover(edit rng, moves)
}

test "the nodes recover from long runs of lopsided moves" {
  set_time_limit(120s)
  var rng = random.new(3)
  for _ in 0..500 {
    // Each run has its own few moves, so it may have no timeouts, or nothing but losses.
    favorites = List.filled_by(8, _ => Move.all[rng.below(Move.all.size)]) + [:send]
    moves = List.filled_by(200, _ => (favorites[rng.below(favorites.size)], u8(rng.below(256))))
    expect_to_recover(edit rng, moves)
  }
}

fn delayed_truck(tick: Size) -> Order {
  Order {
    steps: ["pick", "pack", "truck"],
    requirements: three_steps(100, 300),
    changes: [departing_at(400, tick)],
  }
}

test "messages are lost as often as was asked, and a seed repeats its run" {
  conditions = Conditions { seed: 7, loss_percent: 95, delay: 3 }
  outcome = run_unwatched(delayed_truck(5), conditions)
  expect outcome == run_unwatched(delayed_truck(5), conditions)
  expect 15 < outcome.traffic.lost / outcome.traffic.delivered < 25
  expect run_unwatched(delayed_truck(5), Conditions { ..conditions, loss_percent: 0 }).traffic.lost
    == 0
}

// Two settled nodes, with copies of one acknowledgment on their way. Nothing answers those.
fn with_stray_messages(count: Size, conditions: Conditions) -> Simulation {
  var network = Network(2, [hours(1, 0, 0, 9), hours(2, 1, 0, 9)])
  for step in 0..2 { network.send(step) }
  while network.in_flight.size > 1 { network.deliver(0) }
  for _ in 0..count { network.repeat(0) }
  network.deliver(0)
  expect network.is_quiet() and network.in_flight.size == count

  Simulation { conditions, network, rng: random.new(conditions.seed) }
}

test "messages take as long as was asked, on average" {
  delay: Delay = each(1, 3, 100)
  var simulation = with_stray_messages(10_000, Conditions { seed: 1, loss_percent: 0, delay })
  var total_ticks = 0
  simulation.run_until(1_000_000, (tick, _) => { total_ticks += tick })
  expect 9_700 * delay < total_ticks < 10_300 * delay
}

test "messages are repeated as often as was asked" {
  repeat_percent: Repeats = each(0, 10, 50, 90)
  conditions = Conditions { seed: 1, loss_percent: 0, delay: 3, repeat_percent }
  var simulation = with_stray_messages(10_000, conditions)
  simulation.run_until(1_000_000, (_, _) => {})
  delivered = simulation.traffic.delivered
  expect (100 * (delivered - 10_000) / delivered - repeat_percent).abs() <= 1
}

test "a report can overtake an earlier one, unless every message takes one tick" {
  delay: Delay = each(1, 3)
  var overtaken = 0
  for seed in 0..20 {
    var newest = Map<(Size, Size), Int>()
    _ = run(delayed_truck(5), Conditions { seed, loss_percent: 0, delay }, (_, event) => {
      if event is :message(message, _) and message.body is :report(report) {
        edit version = newest.get_or_insert((message.from, message.to), 0)
        if report.version < version { overtaken += 1 } else { version = report.version }
      }
    })
  }

  expect (overtaken > 0) == (delay > 1)
}

test "skipping idle ticks ends the same as going through each one" (seed: u32, last_tick: u8) {
  var rng = random.new(seed)
  network = Network(step_count, random_order(edit rng).requirements)
  conditions = random_conditions(edit rng, seed)
  var skipping = Simulation { conditions, network, rng: random.new(seed) }
  var stepping = Simulation { conditions, network, rng: random.new(seed) }

  skipping.run_until(last_tick, (_, _) => {})
  for _ in 0..last_tick {
    stepping.advance((_, _) => {})
  }

  expect skipping.tick == stepping.tick and skipping.traffic == stepping.traffic
  expect skipping.network == stepping.network
}

test "a change in the far future doesn't have to be waited for" {
  outcome =
    run_unwatched(delayed_truck(1 << 55), Conditions { seed: 1, loss_percent: 20, delay: 3 })
  expect outcome.round == 2 and outcome.tick > 1 << 55
}

// Orders of this size have long chains that cross each other, but too many schedules to try.
const tangled_steps = 14

// The gaps are drawn around a hidden schedule, and now and then one leaves it out.
fn tangled_requirement(edit rng: random.Rng, hidden: [Int], slot: Size, line: Size) -> Requirement {
  name = "slot{slot}"
  if slot < tangled_steps {
    opens = hidden[slot] - rng.below(200)
    return Requirement { ..hours(line, slot, opens, hidden[slot] + rng.below(200)), name }
  }

  (from, to) = two_different(edit rng, tangled_steps)
  middle = hidden[to] - hidden[from] + if rng.chance(0.05) { 25 } else { 0 }
  Requirement { ..gap(line, from, to, middle - rng.below(10), middle + rng.below(10)), name }
}

fn tangled_order(edit rng: random.Rng) -> Order {
  hidden = List.filled_by(tangled_steps, _ => 200 + rng.below(500))
  slot_count = 2 * tangled_steps + rng.below(12)
  var order = Order { steps: List.filled_by(tangled_steps, step => "s{step}") }, tick = 0
  for slot in 0..slot_count {
    order.requirements.push(tangled_requirement(edit rng, hidden, slot, slot))
  }

  for number in 0..rng.below(8) {
    tick += rng.below(15)
    stated = tangled_requirement(edit rng, hidden, rng.below(slot_count), slot_count + number)
    order.changes.push(Change { tick, name: stated.name, replacement: stated })
  }

  order
}

test "on tangled orders, the nodes agree with a central solver" {
  set_time_limit(120s)
  var rng = random.new(2), workable = 0
  for seed in 0..3000 {
    order = tangled_order(edit rng)
    conditions = random_conditions(edit rng, seed)
    solved = solve(final_requirements(order), tangled_steps)
    match run_unwatched(order, conditions).verdict {
      :workable(windows) => {
        workable += 1
        expect solved == windows
      }
      :conflict(reasons) => {
        expect solved is none
        expect_simple_loop(reasons)
      }
    }
  }

  expect 750 < workable < 2250
}
