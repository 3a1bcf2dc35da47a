// Runs an order's nodes, a tick at a time, over a network that loses, delays and repeats messages.
import random
import ./network { Network }
import ./node { Message }
import ./order { Change, Order, in_force_after }
import ./verdict { Verdict, right_verdicts_agree }

// If every message were lost, the nodes would never settle.
pub type Loss = Int where 0 <= it <= 99

// If every message were repeated, none would ever leave the network.
pub type Repeats = Int where 0 <= it <= 99

pub type Delay = Int where 1 <= it <= 100

// `delay` is the average number of ticks that a message takes. At 1, each takes exactly one.
pub data Conditions { seed: Int, loss_percent: Loss, delay: Delay, repeat_percent: Repeats = 0 }

pub data Traffic { delivered: Int = 0, lost: Int = 0 }
pub data Outcome { verdict: Verdict, round: Int, tick: Int, traffic: Traffic }

// An outdated report is delivered, but its receiver is already in a later round.
pub type Fate = delivered | outdated | lost
pub type Event = change(read Change) | message(read Message, Fate)

type Simulation {
  conditions: Conditions,
  network: Network,
  rng: random.Rng,
  tick: Int = 0,
  traffic: Traffic = Traffic {},
}

// Runs until every change has happened and the nodes have settled. `watch` is given each event,
// with its tick, and only it can make the run fail.
pub fn run<E>(order: Order, conditions: Conditions, watch: fn(Int, Event) fails E) -> Outcome {
  proved require order.is_well_formed()
  spec in_force = in_force_after(order.changes, order.requirements)
  claim if succeeds { result.verdict.is_right_for(in_force, order.steps.size) }

  network = Network(order.steps.size, order.requirements)
  var simulation = Simulation { conditions, network, rng: random.new(conditions.seed) }
  for done, change in order.changes {
    invariant simulation.network.requirements
      == in_force_after(order.changes[..done], order.requirements)

    simulation.run_until(change.tick, watch)
    watch(simulation.tick, :change(change))
    simulation.network.revise(change)
  }

  loop {
    if Verdict.of(simulation.network) is some(verdict) {
      round = simulation.network.nodes[0].round
      return Outcome { verdict, round, tick: simulation.tick, traffic: simulation.traffic }
    }

    simulation.advance(watch)
  }
}

fn run_unwatched(order: Order, conditions: Conditions) -> Outcome {
  proved require order.is_well_formed()

  run(order, conditions, (_, _) => {})
}

// Two runs of one order give the same answer, however their networks behave.
pub proof fn network_never_changes_the_answer(order: Order, one: Conditions, other: Conditions) {
  require order.is_well_formed()
  claim if run_unwatched(order, one) returns first and run_unwatched(order, other) returns second {
    first.verdict.agrees_with(second.verdict)
  }

  if run_unwatched(order, one) returns first and run_unwatched(order, other) returns second {
    in_force = in_force_after(order.changes, order.requirements)
    right_verdicts_agree(first.verdict, second.verdict, in_force, order.steps.size)
  }
}

fn Simulation.run_until<E>(edit self, tick: Int, watch: fn(Int, Event) fails E) {
  while @tick < tick {
    is_idle = @network.in_flight.is_empty() and @network.is_quiet()
    if is_idle { @tick = tick } else { @advance(watch) }
  }
}

fn Simulation.advance<E>(edit self, watch: fn(Int, Event) fails E) {
  // Timeouts come two average round trips apart.
  is_timeout = @tick % (4 * @conditions.delay) == 0
  for step in 0..@network.nodes.size {
    if is_timeout { @network.time_out(step) }
    @network.send(step)
  }

  @tick += 1

  // Each message has the same chance in every tick, so there's no limit to how late one can be.
  // Going backward visits each once, and leaves the replies for the next tick.
  for at in reverse 0..@network.in_flight.size {
    if @rng.below(@conditions.delay) == 0 { @deliver_or_lose(at, watch) }
  }
}

fn Simulation.deliver_or_lose<E>(edit self, at: Size, watch: fn(Int, Event) fails E) {
  message = @network.in_flight[at]
  if @rng.below(100) < @conditions.loss_percent {
    watch(@tick, :message(message, :lost))
    @traffic.lost += 1
    @network.lose(at)
  } else {
    is_outdated =
      message.body is :report(report) and report.round < @network.nodes[message.to].round
    watch(@tick, :message(message, if is_outdated { :outdated } else { :delivered }))
    @traffic.delivered += 1

    // Without repeats no number is drawn, so a seed's run doesn't depend on this step.
    is_repeated = @conditions.repeat_percent > 0 and @rng.below(100) < @conditions.repeat_percent
    if is_repeated { @network.repeat(at) }
    @network.deliver(at)
  }
}
