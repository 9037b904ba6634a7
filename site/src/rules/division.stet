// How the treatments divide the things into groups: which level each one is counted at, and the
// combinations of groups that a level then has.
import ./answers { Answers }
import ./numerals { parse_total }
import ./said

// The level whose things a treatment divides into groups, or none if it isn't placed or was taken
// in turn. To treat the only plant in a pot is to treat the pot, so such a treatment moves outward.
pub fn home_level(answers: Answers, index: Size) -> Size? {
  spec placed = answers.chosen_level(answers.treatments[index].level)
  claim (result is none) == (placed is none or answers.is_in_turn(answers.treatments[index]))

  // It only ever moves to things that there are just as many of.
  claim if result is some(home) {
    placed is some(named)
      and home <= named
      and said.in_whole_study(answers, home) == said.in_whole_study(answers, named)
  }

  treatment = answers.treatments[index]
  if answers.is_in_turn(treatment) { return none }

  var level = try answers.chosen_level(treatment.level)
  while level > 0 and is_alone_in_parent(answers, level) { level -= 1 }
  level
}

fn is_alone_in_parent(answers: Answers, level: Size) -> Bool {
  answers.is_fresh(level) == answers.is_fresh(level - 1)
    and parse_total(answers.levels[level].total) is some(count)
    and parse_total(answers.levels[level - 1].total) == count
}

// A number has a home level too, but divides it into no groups.
pub fn divided_level(answers: Answers, index: Size) -> Size? {
  if answers.treatments[index].origin == :number { none } else { home_level(answers, index) }
}

// One group from each treatment that divides a level. `groups` maps each treatment to its group,
// and `key` is what the combination's share is filed under.
pub data Combination { key: Text = "", names: List<Text> = [], groups: Map<Size, Size> = Map() }

pub fn Combination.label(self) -> Text { @names.join(" + ") }

pub fn combinations(answers: Answers, level: Size) -> List<Combination> {
  claim every kind in result {
    every index, group in kind.groups {
      index < answers.treatments.size and group < answers.treatments[index].groups.size
    }
  }

  var found: List<Combination> = [Combination {}]
  for index, treatment in answers.treatments {
    if divided_level(answers, index) != level { continue }
    names = treatment.group_names()
    found = found.flat_map(
      start => List.filled_by(names.size, group => start.with_group(index, group, names[group]))
    )
  }

  found
}

// Which group of this treatment each of a level's combinations has.
pub fn groups_by_combination(answers: Answers, level: Size, treatment: Size) -> List<Size> {
  claim every group in result { group < answers.treatments[treatment].groups.size }

  combinations(answers, level).map(kind => kind.groups[treatment])
}

fn Combination.with_group(self, treatment: Size, group: Size, name: Str) -> Combination {
  var longer = Combination { ..self, key: "{@key}{treatment}:{group};" }
  longer.names.push(name)
  longer.groups[treatment] = group
  longer
}

// Whether a combination with this key has a group of this treatment.
pub fn is_key_for(key: Str, treatment: Size) -> Bool { ";{key}".contains(";{treatment}:") }

// Whether the groups of this level's things were said to be unequal.
pub fn is_unequal(answers: Answers, level: Size) -> Bool {
  claim result == any index, treatment in answers.treatments {
    treatment.is_unequal and divided_level(answers, index) == level
  }

  for index, treatment in answers.treatments {
    if treatment.is_unequal and divided_level(answers, index) == level { return true }
  }

  false
}

// The treatments that a level's one box speaks for.
pub fn dividing(answers: Answers, level: Size) -> List<Size> {
  claim every index: Size {
    result.has(index)
      == (index < answers.treatments.size and divided_level(answers, index) == level)
  }

  var found = List<Size>()
  for index in 0..answers.treatments.size {
    if divided_level(answers, index) == level { found.push(index) }
  }

  found
}
