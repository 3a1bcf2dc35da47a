// Puts a verdict, and the events that led to it, into words.
import unicode
import ./allowance { Give }
import ./explanation { Bound, explain }
import ./node { Body }
import ./notation { duration_text, time_text }
import ./plan { Remedy }
import ./requirement { Point, Requirement }
import ./simulation { Event, Outcome }
import ./verdict { Reason, Windows, is_one_loop }

pub fn outcome_text(outcome: Outcome, steps: [Text]) -> Text {
  proved require if outcome.verdict is :conflict(reasons) { is_one_loop(reasons) }

  answer = match outcome.verdict {
    :workable(windows) => "Yes, we can still make it.\n\n{windows_text(windows, steps)}"
    :conflict(reasons) => conflict_text("No. These requirements", reasons, steps)
  }

  traffic = "{outcome.traffic.delivered} delivered, {outcome.traffic.lost} lost"
  "{answer}\nSettled in round {outcome.round} at tick {outcome.tick}. Messages: {traffic}.\n"
}

pub fn remedy_text(remedy: Remedy, steps: [Text]) -> Text {
  proved require if remedy is :no_plan(reasons) { is_one_loop(reasons) }

  match remedy {
    :plan(gives, windows) => {
      tables = "{gives_text(gives, steps)}\n{windows_text(windows, steps)}"
      "We can make it if these give:\n\n{tables}"
    }
    :no_plan(reasons) =>
      conflict_text("Even with every allowance used in full, these", reasons, steps)
  }
}

pub fn event_text(tick: Int, event: Event, steps: [Text]) -> Text {
  (kind, details) = match event {
    :change(change) => match change.replacement {
      some(requirement) => ("required", requirement_text(requirement, steps))
      none => ("withdrawn", change.name)
    }
    :message(message, fate) =>
      (fate.name, "{steps[message.from]} -> {steps[message.to]}: {body_text(message.body)}")
  }

  "tick {"{tick}".pad_end(4)} {kind.pad_end(9)}  {details}\n"
}

fn body_text(body: Body) -> Text {
  match body {
    :acknowledgment(version) => "got #{version}"
    :report(report) => {
      finding = match report.finding {
        :window(window) => "{time_text(window.earliest())} to {time_text(window.latest())}"
        :conflict(conflict) => "conflict of lines {conflict.chain.links.map(link => link.line)}"
      }

      "#{report.version}, round {report.round}, {finding}"
    }
  }
}

fn windows_text(windows: Windows, steps: [Text]) -> Text {
  var rows: List<List<Text>> = [["step", "earliest", "latest", "slack"]]
  for step, name in steps {
    earliest = windows.earliest[step]
    latest = windows.latest[step]
    rows.push([name, time_text(earliest), time_text(latest), duration_text(latest - earliest)])
  }

  unicode.format_table(rows, [])
}

fn gives_text(gives: [Give], steps: [Text]) -> Text {
  var rows = List<List<Text>>()
  for give in gives {
    if give.minutes == 0 { continue }
    amount = "{duration_text(give.minutes)} {give.direction.name}"
    rows.push(["line {give.requirement.line}", requirement_text(give.amended(), steps), amount])
  }

  unicode.format_table(rows, [])
}

// Each row carries the sum so far, so that a reader can check the chain a line at a time.
fn conflict_text(subject: Str, reasons: [Reason], steps: [Text]) -> Text {
  proved require is_one_loop(reasons)

  explanation = explain(reasons)
  var rows = List<List<Text>>()
  for at, reason in reasons {
    conclusion = match explanation.earliest.get(at) {
      some(bound) => "so {bound_text(bound, "no earlier than", explanation.start, steps)}"
      none => "but {bound_text(explanation.deadline, "due by", explanation.start, steps)}"
    }

    rows.push(["line {reason.link.line}", requirement_text(reason.requirement, steps), conclusion])
  }

  missed_by = duration_text(explanation.missed_by)
  heading = "{subject} can't all hold, and miss by {missed_by}."
  "{heading}\n\n{unicode.format_table(rows, [])}"
}

fn bound_text(bound: Bound, relation: Str, start: Point, steps: [Text]) -> Text {
  "{name_of(bound.point, steps)} is {relation} {offset_text(start, bound.minutes, steps)}"
}

fn offset_text(start: Point, minutes: Int, steps: [Text]) -> Text {
  :step(step) = start else return time_text(minutes)
  "{duration_text(minutes.abs())} {if minutes < 0 { "before" } else { "after" }} {steps[step]}"
}

// This is written from the numbers that the nodes used, and not copied from the order's text.
fn requirement_text(requirement: Requirement, steps: [Text]) -> Text {
  limits = match requirement.from {
    :midnight => times_text(requirement.least, requirement.most)
    :step(step) => "{gap_text(requirement.least, requirement.most)} after {steps[step]}"
  }

  "{requirement.name}: {name_of(requirement.to, steps)} {limits}"
}

fn times_text(least: Int?, most: Int?) -> Text {
  match (least, most) {
    (some(first), some(last)) if first == last => "at {time_text(first)}"
    (some(first), some(last)) => "from {time_text(first)} to {time_text(last)}"
    (some(first), none) => "from {time_text(first)}"
    (none, some(last)) => "by {time_text(last)}"
    (none, none) => "at any time"
  }
}

fn gap_text(least: Int?, most: Int?) -> Text {
  match (least, most) {
    (some(low), some(high)) if low == high => "exactly {duration_text(low)}"
    (some(low), some(high)) => "{duration_text(low)} to {duration_text(high)}"
    (some(low), none) => "at least {duration_text(low)}"
    (none, some(high)) => "by {duration_text(high)}"
    (none, none) => "before or"
  }
}

fn name_of(point: Point, steps: [Text]) -> Str {
  match point {
    :midnight => "midnight"
    :step(step) => steps[step]
  }
}
