// Helpers that several modules' tests share. Each requirement is named after its line.
import random
import ./network { Network }
import ./order { Change }
import ./requirement { Minutes, Requirement }

pub fn hours(line: Size, step: Size, least: Minutes?, most: Minutes?) -> Requirement {
  Requirement { name: "r{line}", line, from: :midnight, to: :step(step), least, most }
}

pub fn gap(line: Size, from: Size, to: Size, least: Minutes?, most: Minutes?) -> Requirement {
  Requirement { name: "r{line}", line, from: :step(from), to: :step(to), least, most }
}

// Draws two different numbers below `count`, such as the steps at the ends of a gap.
pub fn two_different(edit rng: random.Rng, count: Size) -> (Size, Size) {
  first = rng.below(count)
  (first, (first + 1 + rng.below(count - 1)) % count)
}

// Picking, packing and the truck, each at least 30 minutes after the one before.
pub fn three_steps(picking_opens: Minutes, departure: Minutes) -> List<Requirement> {
  [
    hours(1, 0, picking_opens, 900),
    hours(2, 1, 0, 900),
    hours(3, 2, departure, departure),
    gap(4, 0, 1, 30, none),
    gap(5, 1, 2, 30, none),
  ]
}

// Gives the truck of `three_steps` a new time.
pub fn departing_at(departure: Minutes, tick: Size = 0) -> Change {
  Change { tick, name: "r3", replacement: hours(3, 2, departure, departure) }
}

// Delivers the newest message first, so the oldest arrive when everything else is over.
pub fn drain(edit network: Network) {
  loop {
    for step in 0..network.nodes.size { network.send(step) }
    if network.in_flight.is_empty() { return }
    network.deliver(network.in_flight.size - 1)
  }
}
