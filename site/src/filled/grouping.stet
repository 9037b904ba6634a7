// Deals a study's groups out again, to the things that a filled-in table gives them to. The answers
// still say how many things each parent has in each group.
import ../rules/design { Design, Factor, assigns_all, recipients }
import ../rules/nesting { Nesting }

part proofs/grouping

pub data Thing { tier: Size, unit: Size }

// A thing's parent, and its group for each factor. That's 0 for one that doesn't sort its tier.
pub data Place { parent: Size, groups: List<Size> }

// The groups that a table gives a thing, as in a Place, and the first line to give them.
pub data Named { groups: List<Size>, line: Int }

// A place that the table has more things in than the study does.
pub data Crowd { tier: Size, place: Place, in_table: Size, in_study: Size }

pub type Regrouping = regrouped(Design) | crowded(List<Crowd>)

// How many things in this parent have this group.
spec fn held(parents: [Size], assignment: [Size], parent: Int, group: Int) -> Int {
  range_list(0, parents.size)
    .count(unit => parents[unit] == parent and assignment.get(unit) == group)
}

// The two differ only in which of a parent's things are in each group. Every sample size is the
// same, and a pair that had one thing in each group still does.
pub spec fn is_regrouped(design: Design, hers: Design) -> Bool {
  hers.outcome == design.outcome
    and hers.nesting == design.nesting
    and hers.complications == design.complications
    and hers.factors.size == design.factors.size
    and every index, drawn in design.factors { keeps_sizes(design, drawn, hers.factors[index]) }
}

spec fn keeps_sizes(design: Design, drawn: Factor, factor: Factor) -> Bool {
  parents = design.nesting.tiers.get(drawn.tier)?.parents else return false
  Factor { ..factor, assignment: drawn.assignment } == drawn
    and (drawn.is_had_once() or factor.assignment == drawn.assignment)
    and (every group: Size {
      recipients(design.nesting, factor, group) == recipients(design.nesting, drawn, group)
    })
    and every parent: Size {
      every group: Size {
        held(parents, factor.assignment, parent, group)
          == held(parents, drawn.assignment, parent, group)
      }
    }
}

// Each thing that has a line is in the groups that it was given.
pub spec fn follows(hers: Design, named: Map<Thing, Named>) -> Bool {
  every index, factor in hers.factors { is_as_named(factor, index, named) }
}

spec fn is_as_named(factor: Factor, index: Size, named: Map<Thing, Named>) -> Bool {
  every unit, group in factor.assignment {
    if factor.is_had_once() and named.get(Thing { tier: factor.tier, unit }) is some(given) {
      given.groups.get(index) == group
    }
  }
}

// `named` lacks the things that have no line.
pub fn regroup(design: Design, named: Map<Thing, Named>) -> Regrouping {
  claim if result is :regrouped(hers) { is_regrouped(design, hers) and follows(hers, named) }

  var factors = copy design.factors, crowds = List<Crowd>()
  for tier in 0..design.nesting.tiers.size {
    invariant factors.size == design.factors.size and every index, factor in factors {
      keeps_sizes(design, design.factors[index], factor)
        and assigns_all(factor, design.nesting.size_of(factor.tier))
        and (not crowds.is_empty() or factor.tier >= tier or is_as_named(factor, index, named))
    }

    if not design.factors.any(factor => factor.sorts(tier)) { continue }
    drawn = places(design, tier)
    wanted = List.filled_by(drawn.size, unit => {
      given = named.get(Thing { tier, unit }) else return none
      Place { parent: drawn[unit].parent, groups: given.groups }
    })

    crowds.append(crowds_in(tier, drawn, wanted))
    if not crowds.is_empty() { continue }
    dealt = deal_rest(drawn, wanted)
    factors = List.filled_by(factors.size, index => {
      if design.factors[index].sorts(tier) {
        as_dealt(design, index, drawn, dealt)
      } else {
        factors[index]
      }
    })
  }

  if not crowds.is_empty() { return :crowded(crowds) }
  :regrouped(Design(design.outcome, design.nesting, factors, design.complications))
}

fn as_dealt(design: Design, index: Size, drawn: [Place], dealt: [Place]) -> Factor {
  require index < design.factors.size
  spec before = design.factors[index]
  proved require before.is_had_once() and describe(drawn, design.nesting, before, index)
  proved require is_permutation(dealt, drawn)
  proved require every unit, place in dealt { drawn.get(unit)?.parent == place.parent }
  claim keeps_sizes(design, before, result)
  claim assigns_all(result, design.nesting.size_of(before.tier))
  claim every unit, group in result.assignment { dealt[unit].groups.get(index) == group }

  factor = Factor { ..design.factors[index], assignment: dealt.map(place => place.groups[index]) }
  proof counts_go_by_places(drawn, design.nesting, before, index)
  proof counts_go_by_places(dealt, design.nesting, factor, index)
  factor
}

fn places(design: Design, tier: Size) -> List<Place> {
  claim every index, factor in design.factors {
    if factor.sorts(tier) { describe(result, design.nesting, factor, index) }
  }

  List.filled_by(design.nesting.size_of(tier), unit => {
    groups = design.factors.map(it => if it.sorts(tier) { it.assignment[unit] } else { 0 })
    Place { parent: design.nesting.tiers[tier].parents[unit], groups }
  })
}

fn crowds_in(tier: Size, drawn: [Place], wanted: [Place?]) -> List<Crowd> {
  claim result.is_empty() == have_room(drawn, wanted)

  room = tally(drawn.map(place => some(place)))
  taken = tally(wanted)
  var crowds = List<Crowd>()
  for place, in_table in taken {
    invariant crowds.is_empty() == every done: Place {
      _rest.has(done) or wanted.count_of(done) <= drawn.count_of(done)
    }

    in_study = room.get(place) else 0
    if in_table > in_study { crowds.push(Crowd { tier, place, in_table, in_study }) }
  }

  crowds
}

fn tally(places: [Place?]) -> Map<Place, Size> {
  claim every place: Place { (result.get(place) else 0) == places.count_of(place) }

  var counts = Map<Place, Size>()
  for known in places {
    if known is some(place) { counts.get_or_insert(place, 0) += 1 }
  }

  counts
}

// Things with no line get the places that are left in their parents, in the drawing's order. So
// they keep their own if nothing else has moved.
fn deal_rest(drawn: [Place], wanted: [Place?]) -> List<Place> {
  proved require wanted.size == drawn.size and have_room(drawn, wanted)
  claim is_permutation(result, drawn)
  claim every unit, place in result {
    if wanted[unit] is some(given) { place == given } else { place.parent == drawn[unit].parent }
  }

  var spare = spare_places(drawn, wanted), dealt = List<Place>()
  for unit, given in wanted {
    invariant are_in_own_parents(spare) and dealt.size == unit and every done, place in dealt {
      if wanted[done] is some(asked) { place == asked } else { place.parent == drawn[done].parent }
    }

    invariant every place: Place {
      dealt.count_of(place) + spare_count(spare, place) + wanted.count_of(place)
        == drawn.count_of(place) + wanted[..unit].count_of(place)
    }

    dealt.push(
      given else (spare[drawn[unit].parent].pop() else panic("a parent has a place for each thing"))
    )
  }

  proof none_is_left(dealt, drawn)
  dealt
}

// Each parent's are listed from the last to the first.
fn spare_places(drawn: [Place], wanted: [Place?]) -> Map<Size, List<Place>> {
  claim are_in_own_parents(result)
  claim every place: Place {
    spare_count(result, place) == max(0, drawn.count_of(place) - wanted.count_of(place))
  }

  var taken = tally(wanted), spare = Map<Size, List<Place>>()
  for at, place in reverse drawn {
    invariant are_in_own_parents(spare) and every other: Place {
      surplus = drawn[at..].count_of(other) - wanted.count_of(other)
      spare_count(spare, other) == max(0, surplus) and (taken.get(other) else 0) == max(0, -surplus)
    }

    if edit taken.get(place) is some(count) and count > 0 {
      count -= 1
    } else {
      spare.get_or_insert(place.parent, []).push(place)
    }
  }

  spare
}
