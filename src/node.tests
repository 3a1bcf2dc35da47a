import ./requirement { Minutes, local_links }
import ./samples { gap, hours }

// Packing, which is step 0, has to be done 30 minutes before the truck, step 1, departs.
fn links_of(step: Size, departure: Minutes) -> List<Link> {
  local_links(step, [
    hours(1, 0, 100, 900),
    hours(2, 1, departure, departure),
    gap(3, 0, 1, 30, none),
  ])
}

fn new_pack() -> Node { Node(0, links_of(0, 0), [1]) }
fn new_truck(departure: Minutes) -> Node { Node(1, links_of(1, departure), [0]) }

fn Node.latest(self) -> Int? {
  if @finding is :window(window) { window.latest() } else { none }
}

fn Node.report(edit self) -> Message {
  [message] = @send() else panic("expected one report")
  message
}

fn Node.reply_to(edit self, message: Message) -> Message {
  @receive(message) else panic("expected a reply")
}

test "a later departure gives back the time that the old one took away" {
  var pack = new_pack(), truck = new_truck(each(110, 300))  // 110 is a conflict.
  stale = truck.report()
  _ = pack.receive(stale)
  expect pack.latest() != 900

  truck.revise(links_of(1, 600), [0])
  _ = pack.receive(truck.report())
  expect pack.round == 2 and pack.latest() == 570

  _ = pack.receive(stale)
  expect pack.round == 2 and pack.latest() == 570
}

test "an old departure can't come back to the truck as its neighbor's bound" {
  var pack = new_pack(), truck = new_truck(110)
  _ = pack.receive(truck.report())
  expect pack.finding is :conflict(_)

  truck.revise(links_of(1, 600), [0])
  _ = truck.receive(pack.report())
  expect truck.latest() == 600
}

test "a report is repeated after each timeout, until it's acknowledged" {
  var pack = new_pack(), truck = new_truck(300)
  lost = truck.report()
  expect truck.send().is_empty() and not truck.is_quiet()

  truck.time_out()
  repeated = truck.report()
  expect repeated == lost

  expect truck.receive(pack.reply_to(repeated)) is none
  truck.time_out()
  expect truck.send().is_empty() and truck.is_quiet()
}

test "a late acknowledgment neither stands in for a newer one nor undoes it" {
  var pack = new_pack(), truck = new_truck(300)
  late = pack.reply_to(truck.report())
  truck.revise(links_of(1, 600), [0])
  current = pack.reply_to(truck.report())

  _ = truck.receive(late)
  expect not truck.is_quiet()

  _ = truck.receive(current)
  _ = truck.receive(late)
  expect truck.is_quiet()
}
