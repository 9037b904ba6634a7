// Deals a study's groups out again, to the things that a filled-in table gives them to. The answers
// still say how many things each parent has in each group.
import ../rules/design { Design, Factor }

// A thing's parent, and its group for each factor. That's 0 for one that doesn't sort its tier.
pub data Place { parent: Size, groups: List<Size> }

// The groups that a table gives a thing, as in a Place, and the first line to give them.
pub data Named { groups: List<Size>, line: Int }

// A place that the table has more things in than the study does.
pub data Crowd { tier: Size, place: Place, in_table: Size, in_study: Size }

pub type Regrouping = regrouped(Design) | crowded(List<Crowd>)

// `named` goes by tier and unit, and lacks the things that have no line.
pub fn regroup(design: Design, named: Map<(Size, Size), Named>) -> Regrouping {
  var factors = copy design.factors, crowds = List<Crowd>()
  for tier in 0..design.nesting.tiers.size {
    if not design.factors.any(factor => factor.sorts(tier)) { continue }
    drawn = places(design, tier)
    wanted = List.filled_by(drawn.size, unit => {
      given = named.get((tier, unit)) else return none
      Place { parent: drawn[unit].parent, groups: given.groups }
    })

    (room, taken) = (tally(drawn), tally(wanted.filter_map(place => copy place)))
    for place, in_table in taken {
      in_study = room.get(place) else 0
      if in_table > in_study { crowds.push(Crowd { tier, place, in_table, in_study }) }
    }

    if not crowds.is_empty() { continue }
    dealt = deal_rest(drawn, wanted, taken)
    for index, edit factor in factors {
      if factor.sorts(tier) { factor.assignment = dealt.map(place => place.groups[index]) }
    }
  }

  if not crowds.is_empty() { return :crowded(crowds) }
  :regrouped(Design(design.outcome, design.nesting, factors, design.complications))
}

fn places(design: Design, tier: Size) -> List<Place> {
  List.filled_by(design.nesting.size_of(tier), unit => Place {
    parent: design.nesting.tiers[tier].parents[unit],
    groups: design.factors.map(factor => if factor.sorts(tier) {
      factor.assignment[unit]
    } else {
      0
    }),
  })
}

fn tally(places: [Place]) -> Map<Place, Size> {
  var counts = Map<Place, Size>()
  for place in places { counts.get_or_insert(place, 0) += 1 }
  counts
}

// Things with no line get the places that are left in their parents, in the drawing's order. So
// they keep their own if nothing else has moved.
fn deal_rest(drawn: [Place], wanted: [Place?], take taken: Map<Place, Size>) -> List<Place> {
  var spare = Map<Size, List<Place>>()
  for place in reverse drawn {
    if edit taken.get(place) is some(count) and count > 0 {
      count -= 1
    } else {
      spare.get_or_insert(place.parent, []).push(place)
    }
  }

  var dealt = List<Place>()
  for unit, place in wanted {
    dealt.push(
      place else (spare[drawn[unit].parent].pop() else panic("a parent has a place for each thing"))
    )
  }

  dealt
}
