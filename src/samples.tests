// Short ways for tests to write requirements. Each is named after its line.
import ./requirement { Minutes, Requirement }

pub fn hours(line: Size, step: Size, least: Minutes?, most: Minutes?) -> Requirement {
  Requirement { name: "r{line}", line, from: :midnight, to: :step(step), least, most }
}

pub fn gap(line: Size, from: Size, to: Size, least: Minutes?, most: Minutes?) -> Requirement {
  Requirement { name: "r{line}", line, from: :step(from), to: :step(to), least, most }
}
