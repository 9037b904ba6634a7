// The numbers that the answers give, for claims to hold the code to. These never ask or refuse, so
// they mean something only where the code accepts the answers.
import ./answers { Answers }
import ./dealing { share_for }
import ./division

spec fn number(typed: [u8]) -> Int { typed.trim().parse_digits(10) else 0 }

pub spec fn numbers(typed: Str) -> [Int] { typed.word_list().map(word => number(word)) }

// A field has one number for all of the parents, or one for each. Its commas are between those
// numbers if they can be, and otherwise inside them.
pub spec fn for_parent(typed: Str, parent_count: Int, parent: Int) -> Int {
  split = numbers(typed.replace(",", " "))
  is_split = split.size == 1 or split.size == parent_count
  found = if is_split { split } else { numbers(typed.replace(",", "")) }
  found.get(if found.size == 1 { 0 } else { parent }) else 0
}

spec fn total(answers: Answers, level: Size) -> Int {
  number(answers.levels.get(level)?.total.replace(",", "") else "")
}

// How many ways there are to pick a group from each of the first treatments that were taken in
// turn.
pub spec fn turns(answers: Answers, first: Int) -> Int {
  last = answers.treatments.get(first - 1) else return 1
  turns(answers, first - 1) * if answers.is_in_turn(last) { last.groups.size } else { 1 }
}

// How many times things were measured, if they were measured again.
pub spec fn times(answers: Answers) -> Int {
  if answers.repeats.kind == :in_turn { return turns(answers, answers.treatments.size) }
  number(answers.repeats.times)
}

// The innermost level whose things were gone back to, or none if nothing was measured again.
pub spec fn followed(answers: Answers) -> Size? {
  match try answers.repeats.kind {
    :once => none
    :readings => Size(answers.levels.size - 1)
    :over_time | :in_turn => answers.chosen_level(answers.repeats.level)
  }
}

// How many times things of this level were taken: once, unless they were new each time.
pub spec fn batches(answers: Answers, level: Size) -> Int {
  if not answers.is_fresh(level) { return 1 }
  times(answers)
}

pub spec fn in_whole_study(answers: Answers, level: Size) -> Int {
  total(answers, level)
    * if answers.repeats.scope == :one_time { batches(answers, level) } else { 1 }
}

pub spec fn at_one_time(answers: Answers, level: Size) -> Int {
  if answers.repeats.scope == :one_time { return total(answers, level) }
  total(answers, level) / max(batches(answers, level), 1)
}

pub spec fn parents(answers: Answers, level: Size) -> Int {
  if level == 0 { 1 } else { at_one_time(answers, level - 1) }
}

// How many things a parent holds: what the list says if they vary, and otherwise an equal part.
pub spec fn held_by(answers: Answers, level: Size, parent: Int) -> Int {
  if level > 0 and answers.levels.get(level)?.spread is some(list) {
    return for_parent(list, parents(answers, level), parent)
  }

  at_one_time(answers, level) / max(parents(answers, level), 1)
}

pub spec fn held(answers: Answers, level: Size) -> [Int] {
  range_list(0, parents(answers, level)).map(parent => held_by(answers, level, parent))
}

// How many of each parent's things have each combination of groups: what its field says if the
// groups are unequal, and otherwise an equal part.
pub spec fn shares(answers: Answers, level: Size) -> [[Int]] {
  opaque
  things = answers.levels.get(level) else return []
  (kinds, is_unequal) = (division.combinations(answers, level), division.is_unequal(answers, level))
  range_list(0, parents(answers, level)).map(parent => kinds.map(kind => if is_unequal {
    for_parent(things.shares.get(kind.key) else "", parents(answers, level), parent)
  } else {
    held_by(answers, level, parent) / max(kinds.size, 1)
  }))
}

// How many things of this level had this group of a treatment at one time, in all of the parents.
pub spec fn in_group(answers: Answers, level: Size, treatment: Size, group: Int) -> Int {
  opaque
  groups = division.groups_by_combination(answers, level, treatment)
  shares(answers, level).sum(row => share_for(row, groups, group))
}
