// A list has a number for each parent, in the order of the drawing, and the treatments decide that
// order. Each level remembers the order that its lists were read in, so that a change is noticed.
import json { Json }
import ./answers { Answers, Level }
import ./division
import ./gaps { Gap }

// A treatment that sorts a list's parents. It divides a level that has this many outside it, and
// this many between it and the listed things. `treatment` is none once it has been removed.
pub data Sorter is Json { treatment: Size?, levels_outside: Size, levels_between: Size }

// What the parents of this level's things are sorted by, with the one that matters most first.
pub fn order(answers: Answers, level: Size) -> List<Sorter> {
  var sorters = List<Sorter>()
  for outer in 0..level {
    for treatment in division.dividing(answers, outer) {
      sorters.push(Sorter { treatment, levels_outside: outer, levels_between: level - outer - 1 })
    }
  }

  sorters
}

// Gives, for example, "by school, then by teaching", or none if nothing sorts them.
pub fn in_words(answers: Answers, level: Size) -> Text? {
  var names = List<Text>()
  for outer in 0..level {
    if outer > 0 { names.push(answers.noun(outer - 1).one) }
    names.append(division.dividing(answers, outer).map(index => answers.treatment_name(index)))
  }

  if names.is_empty() { none } else { "by {names.join(", then by ")}" }
}

fn begins(whole: [Sorter], start: [Sorter]) -> Bool {
  start.size <= whole.size and whole[..start.size] == start
}

fn has_different_numbers(typed: Str) -> Bool {
  numbers = typed.replace(",", " ").words().list().map(word => word.utf8_lossy())
  numbers.any(number => number != numbers[0])
}

// Order only matters in a field whose numbers differ. `sizes` are the groups' fields to look at.
fn has_list(things: Level, sizes: [Text]) -> Bool {
  has_different_numbers(things.spread else "") or sizes.any(typed => has_different_numbers(typed))
}

// The order that this level's lists are in. A list is typed before its treatments are, so a
// treatment that only sorts it further is taken to be what its owner had in mind.
pub fn listed_order(answers: Answers, level: Size) -> List<Sorter> {
  (things, now) = (answers.levels[level], order(answers, level))

  // Every size that's kept counts, since one that's out of use comes back with its treatment.
  if not has_list(things, things.shares.values()) { return [] }
  if begins(now, things.order) { now } else { things.order }
}

// Fails if a list that's in use would be read in another order than it was before.
pub fn check_order(answers: Answers, level: Size) {
  (things, now) = (answers.levels[level], order(answers, level))
  if begins(now, things.order) or begins(things.order, now) { return }

  // Only the present groups' sizes count, since no other is read, or shown for her to check.
  fields = division.combinations(answers, level)
  in_use: List<Text> = fields.map(field => things.shares.get(field.key) else "")
  if has_list(things, in_use) and in_words(answers, level) is some(sorting) {
    fail Gap {
      question: :nesting,
      request: "The {answers.noun(level - 1).many} are now sorted {sorting}. Check that each list of {answers.noun(level).many} goes in that order.",
      reordered: level,
    }
  }
}
