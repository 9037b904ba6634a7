// The ground for too few units is a sum much like the code's, so here both are held to a real fit.
import random
import ./advice { advise }
import ./answers { Answers, Repeats, Treatment }
import ./design { combination_count }
import ./reconstruct { reconstruct }
import ./studies { simple }

// Arithmetic is exact modulo this prime.
const prime = 2_147_483_647

// How many of these columns can't be made from the others.
fn rank(take columns: List<List<Int>>) -> Size {
  var found: Size = 0
  while columns.pop() is some(pivot) {
    row = pivot.find_where(it => it != 0) else continue
    found += 1
    columns = columns.map(
      other => List.filled_by(
        pivot.size,
        at => (other[at] * pivot[row] - pivot[at] * other[row]).floor_mod(prime),
      )
    )
  }

  found
}

fn indicators(labels: [Text]) -> List<List<Int>> {
  var columns = List<List<Int>>()
  for label in Set.of(labels) { columns.push(labels.map(it => Int(it == label))) }
  columns
}

// Whether any values for this tier's units could be fitted exactly, given a term for each thing
// that several of them share, each combination of groups and each number.
fn fits_perfectly(design: Design, tier: Size) -> Bool {
  units = List.filled_by(design.nesting.size_of(tier), unit => Size(unit))
  var dice = random.new(1), columns = List<List<Int>>(), cells = units.map(_ => Text(""))
  for outer in 0..tier {
    if design.nesting.size_of(outer) == units.size { continue }
    columns.append(indicators(units.map(unit => "{design.nesting.ancestor(tier, unit, outer)}")))
  }

  for factor in design.factors.filter(it => it.tier <= tier) {
    holders = units.map(unit => design.nesting.ancestor(tier, unit, factor.tier))
    if factor.has_groups() {
      for unit, holder in holders { cells[unit].add("{factor.assignment[holder]} ") }
    } else {
      recorded = List.filled_by(units.size, _ => Int(dice.below(prime)))
      columns.push(holders.map(holder => recorded[holder]))
    }
  }

  rank(columns + indicators(cells)) == units.size
}

// A study of a few things, with every combination of its groups, and one number or more.
fn small_study(seed: Int) -> Answers {
  var dice = random.new(seed), answers = simple(:amount, [1, 1, 1], 0)
  followed = dice.below(3)
  answers.repeats = Repeats {
    kind: if dice.below(3) == 0 { :once } else { :over_time },
    times: "{2 + dice.below(2)}",
    level: followed,
    scope: :one_time,
  }

  answers.treatments = List.filled_by(1 + dice.below(3), index => Treatment {
    origin: if index == 0 or dice.below(2) == 0 { :number } else { :assigned },
    level: dice.below(3),
  })

  var total = 1
  for level in 0..3 {
    halvings = answers.treatments.count(it => it.origin == :assigned and it.level == level)
    total *= 2.pow(halvings) * (1 + Int(level == 0) + dice.below(2))
    answers.levels[level].total = "{total}"
  }

  answers
}

test "a study has too few units for its numbers just if a model would fit them perfectly" {
  design = reconstruct(small_study(each(0..500)))
  reasons: List<Obstacle> = if advise(design) is :referral(given) { given } else { [] }
  for number in design.factors.filter(it => it.kind == :number) {
    expect reasons.has(:too_few_for_numbers(number.tier)) == fits_perfectly(design, number.tier)
  }
}
