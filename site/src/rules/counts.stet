// Reads the numbers in the answers. Where they don't settle a count exactly, it asks for more.
import ./answers { Answers, name_or }
import ./division { combinations, is_unequal }
import ./gaps { Gap, Question, nesting_gap, repeat_gap, treatment_gap }
import ./nouns { Noun, listed }
import ./numerals { parse_count, parse_total }
import ./said

// The page lays out every measurement, and has to do that between two keystrokes.
pub const max_measurements = 50_000

fn parse_words(text: Str) -> List<Size>? {
  claim if result is some(counts) { counts == said.numbers(text) }

  var counts = List<Size>()
  for word in text.words() {
    count = try parse_count(word)
    if count > max_measurements { return none }
    counts.push(count)
  }

  counts
}

fn are_totals(text: Str) -> Bool {
  words = text.replace(", ", " ").split(' ').list().map(word => Text(word))
  words.all(word => word.is_empty() or parse_total(word) is not none)
}

// Reads either one count for all of the parents, or a list with a count for each.
fn per_parent(text: Str, parents: Size) -> List<Size>? {
  claim if result is some(counts) {
    counts.size == parents
      and every parent, count in counts { count == said.for_parent(text, parents, parent) }
  }

  // Commas separate the counts, unless that gives the wrong number of them, as "1,200" may.
  var counts = try parse_words(text.replace(",", " "))
  if counts.size != 1 and counts.size != parents {
    if not are_totals(text) { return none }
    counts = try parse_words(text.replace(",", ""))
  }

  if counts.size == 1 { return List.filled(parents, counts[0]) }
  if counts.size == parents { counts } else { none }
}

pub fn too_large(question: Question) -> Gap {
  Gap {
    question,
    request: "This page can lay out {max_measurements.with_commas()} measurements at most. Take a larger study to a statistician.",
    is_too_large: true,
  }
}

// How many things of this level there were at one time.
pub fn total(answers: Answers, level: Size) -> Size {
  claim if succeeds {
    0 < result <= 50_000 and result == said.at_one_time(answers, level)
  }

  // Nothing is lost in dividing a total, and it's never guessed what a total of new things is for.
  claim if succeeds {
    said.batches(answers, level) * result == said.in_whole_study(answers, level)
  }

  claim if answers.is_fresh(level) and answers.repeats.scope is none { fails }

  request = "Say how many {answers.noun(level).many} there were, as a whole number from 1 up."
  count = parse_total(answers.levels[level].total) else fail Gap { question: :nesting, request }
  if count == 0 { fail Gap { question: :nesting, request } }
  if answers.is_fresh(level) and answers.repeats.scope is none { fail scope_gap(answers) }
  if count > max_measurements { fail too_large(:nesting) }
  if not is_divided(answers, level) { return count }

  (times, noun) = if answers.repeats.kind == :in_turn { turns(answers) } else { occasions(answers) }
  if count % times != 0 {
    fail repeat_gap(
      "{answers.noun(level).counted(count)} don’t divide among {noun.counted(times)}. This page needs the same number each time."
    )
  }

  count / times
}

// Whether the total that was typed for this level is divided among the times.
pub fn is_divided(answers: Answers, level: Size) -> Bool {
  answers.is_fresh(level) and answers.repeats.scope == :whole_study
}

// Gives, for example, "48 plants and 96 leaves", as they were typed.
pub fn fresh_totals(answers: Answers) -> Text {
  listed(answers.fresh_levels().map(level => answers.as_typed(level)))
}

// Lists and group sizes for new things are for one time, whatever their totals are for. These
// words are added wherever the page asks for one.
pub fn for_one_time(answers: Answers, level: Size) -> Text {
  if answers.is_fresh(level) { " (for one time)" } else { "" }
}

fn scope_gap(answers: Answers) -> Gap {
  repeat_gap("Say whether you counted {fresh_totals(answers)} for the whole study or for one time.")
}

pub fn times_measured(answers: Answers) -> Size {
  gap = repeat_gap("Say how many times each was measured, as a whole number from 2 up.")
  times = parse_count(answers.repeats.times) else fail gap
  if times < 2 { fail gap }
  if times > max_measurements { fail too_large(:repeats) }
  times
}

// How many occasions there were, and what they're called.
pub fn occasions(answers: Answers) -> (Size, Noun) {
  (times_measured(answers), Noun.from_plural(name_or(answers.repeats.occasions, "visits")))
}

// There's a turn for each combination of the treatments that were taken in turn.
pub fn turns(answers: Answers) -> (Size, Noun) {
  claim if succeeds {
    result.0 == said.turns(answers, answers.treatments.size) and result.0 >= 2
  }

  var count: Size = 1
  for index, treatment in answers.treatments {
    invariant count == said.turns(answers, index) and count >= 1

    if answers.is_in_turn(treatment) { count *= treatment.groups.size }
  }

  if count == 1 { fail treatment_gap("Say which treatment was taken in turn.") }
  (count, Noun.from_plural("turns"))
}

// No parent is empty, and what the parents hold adds up to the total, which isn't too large.
pub spec fn adds_up(answers: Answers, level: Size) -> Bool {
  (held, total) = (said.held(answers, level), said.at_one_time(answers, level))
  held.sum() == total
    and total <= 50_000
    and said.parents(answers, level) > 0
    and said.batches(answers, level) * total == said.in_whole_study(answers, level)
    and every count in held { count > 0 }
}

// How many things of this level each thing of the level above holds.
pub fn spread(answers: Answers, level: Size) -> List<Size> {
  claim if succeeds {
    result == said.held(answers, level) and adds_up(answers, level)
  }

  count = total(answers, level)
  if level == 0 { return [count] }

  parents = total(answers, level - 1)
  (inner, outer) = (answers.noun(level), answers.noun(level - 1))
  when = for_one_time(answers, level)
  if count < parents and is_divided(answers, level) {
    fail nesting_gap(
      "{answers.as_typed(level)} in the whole study make {count.with_commas()} each time, which is too few for {outer.counted(parents)}{for_one_time(answers, level - 1)}."
    )
  }

  if count < parents {
    fail nesting_gap(
      "There are fewer {inner.many} than {outer.many}. Give the number of {inner.many} in all of the {outer.many} together{when}."
    )
  }

  typed = answers.levels[level].spread else {
    if count % parents == 0 { return List.filled(parents, count / parents) }
    fail nesting_gap(
      "{inner.counted(count)}{when} don’t divide evenly among {outer.counted(parents)}. List how many each {outer.one} had."
    )
  }

  request = "List how many {inner.many} each {outer.one} had{when}: {parents.with_noun("number", "numbers")}, from 1 up."
  held = per_parent(typed, parents) else fail nesting_gap(request)
  if held.has(0) { fail nesting_gap(request) }
  if held.sum() != count {
    fail nesting_gap(
      "The list adds up to {inner.counted(held.sum())}, but the total{when} is {count.with_commas()}."
    )
  }

  held
}

// Whether the totals rule out an equal number of this level's things in each parent.
pub fn must_vary(answers: Answers, level: Size) -> Bool {
  count = total(answers, level) catch _ { return false }
  parents = total(answers, level - 1) catch _ { return false }
  count > parents and count % parents != 0
}

// Each parent's things are all shared out, among all of the combinations.
pub spec fn are_shares_of(rows: [List<Size>], held: [Int], kinds: Int) -> Bool {
  rows.size == held.size
    and every parent, row in rows { row.size == kinds and row.sum() == held[parent] }
}

// For each thing of the level above, how many of its things have each combination.
pub fn shares(answers: Answers, level: Size) -> List<List<Size>> {
  claim if succeeds { result == said.shares(answers, level) }
  claim if succeeds {
    adds_up(answers, level)
      and are_shares_of(result, said.held(answers, level), combinations(answers, level).size)
  }

  held = spread(answers, level)
  if is_unequal(answers, level) { return typed_shares(answers, level, held) }

  kinds = combinations(answers, level)
  if held.first_where(count => count % kinds.size != 0) is some(odd) {
    place = if level == 0 { "" } else { " in one {answers.noun(level - 1).one}" }
    fail treatment_gap(
      "{answers.noun(level).counted(odd)}{place}{for_one_time(answers, level)} can’t make {kinds.size} equal groups. Say how many were in each."
    )
  }

  held.map(count => List.filled(kinds.size, count / kinds.size))
}

// Whether the counts rule out equal groups among this level's things.
pub fn must_be_unequal(answers: Answers, level: Size) -> Bool {
  held = spread(answers, level) catch _ { return false }
  kinds = combinations(answers, level).size
  held.any(count => count % kinds != 0)
}

fn typed_shares(answers: Answers, level: Size, held: [Size]) -> List<List<Size>> {
  claim if succeeds {
    are_shares_of(result, held, combinations(answers, level).size)
  }

  claim if succeeds {
    every parent, row in result {
      every at, kind in combinations(answers, level) {
        row[at]
          == said.for_parent(answers.levels[level].shares.get(kind.key) else "", held.size, parent)
      }
    }
  }

  (things, typed) = (answers.noun(level), answers.levels[level].shares)
  when = for_one_time(answers, level)
  var columns = List<List<Size>>()
  kinds = combinations(answers, level)
  for at, kind in kinds {
    invariant columns.size == at and every done, column in columns {
      column.size == held.size and every parent, count in column {
        count == said.for_parent(typed.get(kinds[done].key) else "", held.size, parent)
      }
    }

    place = if level == 0 { "" } else { " in each {answers.noun(level - 1).one}" }
    counts = per_parent(typed.get(kind.key) else "", held.size)
      else fail treatment_gap("Say how many {things.many}{place} were in “{kind.label()}”{when}.")
    columns.push(counts)
  }

  rows = List.filled_by(held.size, parent => columns.map(column => column[parent]))
  for parent, row in rows {
    if row.sum() == held[parent] { continue }
    holder = if level == 0 { "the study" } else { "{answers.noun(level - 1).one} {parent + 1}" }
    fail treatment_gap(
      "The groups add up to {things.counted(row.sum())}, but {holder} has {held[parent].with_commas()}{when}."
    )
  }

  rows
}

expect per_parent("5", 2) == [5, 5]
  and per_parent("5, 4", 2) == [5, 4]
  and per_parent("5 4", 3) is none

expect per_parent("1,200", 3) == [1200, 1200, 1200]
  and per_parent("1,200", 2) == [1, 200]
  and per_parent("5,4", 3) is none
