// What the proofs need to show that dealing the groups out again keeps their sizes.
part of grouping

// Whether these are the places of the things that this factor sorts.
spec fn describe(found: [Place], nesting: Nesting, factor: Factor, index: Size) -> Bool {
  parents = nesting.tiers.get(factor.tier)?.parents else return false
  found.size == parents.size
    and found.size == factor.assignment.size
    and every unit, place in found {
      place.parent == parents[unit] and place.groups.get(index) == factor.assignment[unit]
    }
}

proof fn counts_go_by_places(found: [Place], nesting: Nesting, factor: Factor, index: Size) {
  require describe(found, nesting, factor, index) and factor.given_to == factor.tier
  claim every group: Size {
    recipients(nesting, factor, group) == found.count(it => it.groups.get(index) == group)
  }

  claim every parent: Size {
    every group: Size {
      held(nesting.tiers[factor.tier].parents, factor.assignment, parent, group)
        == found.count(it => it.parent == parent and it.groups.get(index) == group)
    }
  }
}

spec fn have_room(drawn: [Place], wanted: [Place?]) -> Bool {
  every place: Place { wanted.count_of(place) <= drawn.count_of(place) }
}

spec fn are_in_own_parents(spare: Map<Size, List<Place>>) -> Bool {
  every parent, left in spare {
    every place in left { place.parent == parent }
  }
}

spec fn spare_count(spare: Map<Size, List<Place>>, place: Place) -> Int {
  left = spare.get(place.parent) else return 0
  left.count_of(place)
}

proof fn none_is_left(dealt: [Place], drawn: [Place]) {
  require dealt.size == drawn.size
  require every place: Place { dealt.count_of(place) <= drawn.count_of(place) }
  claim is_permutation(dealt, drawn)

  if dealt.last() is some(last) {
    if drawn.find(last) is some(at) {
      none_is_left(dealt[..dealt.size - 1], drawn[..at] + drawn[at + 1..])
    }
  }
}
