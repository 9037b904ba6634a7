import random
import ../rules/advice { advise }
import ../rules/fieldwork { fieldwork, seeds }
import ../rules/reconstruct { reconstruct }
import ../rules/studies { simple, type_shares }

// Each digit is the group of the next thing in a study's one treatment, and a "-" has no line.
fn regrouped(design: Design, digits: Str) -> Regrouping {
  var named = Map<Thing, Named>()
  for unit, digit in digits.replace(" ", "").bytes {
    group = digit.to_digit(10) else continue
    named[Thing { tier: design.factors[0].tier, unit }] = Named { groups: [group], line: unit + 2 }
  }

  regroup(design, named)
}

fn groups_after(design: Design, digits: Str) -> List<Size> {
  :regrouped(hers) = regrouped(design, digits) else panic("there's room")
  hers.factors[0].assignment
}

// Each is a parent, a group, and how many things the table and the study have there.
fn crowds(design: Design, digits: Str) -> List<(Size, Size, Size, Size)> {
  :crowded(found) = regrouped(design, digits) else return []
  found.map(it => (it.place.parent, it.place.groups[0], it.in_table, it.in_study))
}

test "a thing with no line gets what's left in its own parent" {
  pairs = reconstruct(simple(:amount, [4, 8], 1))
  expect groups_after(pairs, "1- -1 -0 --") == [1, 0, 0, 1, 1, 0, 0, 1]
}

test "a group can't outgrow its sample size, even with things left out" {
  design = reconstruct(simple(:amount, [6], 0))
  expect crowds(design, "101010").is_empty() and crowds(design, "111---").is_empty()
  expect crowds(design, each("101011", "1-1-11")) == [(0, 1, 4, 3)]
}

test "each parent keeps its own sizes, though the totals are right" {
  expect crowds(reconstruct(simple(:amount, [3, 6], 1)), "11 10 00") == [(0, 1, 2, 1), (2, 0, 2, 1)]
  var study = simple(:amount, [2, 6], 1)
  type_shares(edit study, 1, "1, 3", "2, 0")
  expect crowds(reconstruct(study), "110 000").is_empty()
  expect crowds(reconstruct(study), "100 100") == [(0, 0, 2, 1), (1, 1, 1, 0)]
}

// Names nine things in ten. If lots are drawn, each gets the groups of another in the same parent.
fn naming(edit dice: random.Rng, design: Design, are_lots_drawn: Bool) -> Map<Thing, Named> {
  var named = Map<Thing, Named>()
  for tier in 0..design.nesting.tiers.size {
    var lots = Map<Size, List<List<Size>>>()
    drawn = places(design, tier)
    for place in reverse drawn { lots.get_or_insert(place.parent, []).push(place.groups) }
    for unit, place in drawn {
      edit left = lots[place.parent]
      groups = left.remove(if are_lots_drawn { dice.below(left.size) } else { left.size - 1 })
      if dice.below(10) > 0 { named[Thing { tier, unit }] = Named { groups, line: 2 } }
    }
  }

  named
}

test "in any study, the drawing's own groups change nothing" {
  seed = each(0..seeds)
  design = reconstruct(fieldwork(seed).answers)
  var dice = random.new(seed)
  expect regroup(design, naming(edit dice, design, false)) == :regrouped(design)
}

test "in any study, lots change no sample size, and nothing in the advice" {
  seed = each(0..seeds)
  design = reconstruct(fieldwork(seed).answers)
  var dice = random.new(seed)
  :regrouped(hers) = regroup(design, naming(edit dice, design, true)) else panic("there's room")
  expect advise(hers) == advise(design)
  expect hers.factors.map(it => hers.sample_sizes(it))
    == design.factors.map(it => design.sample_sizes(it))
}
