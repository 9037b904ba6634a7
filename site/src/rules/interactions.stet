// The random effects that a grouping needs besides its own. The script and the advice both name
// these.
import ./design { Design, combination_count }

// Each is the positions of the factors that the grouping is crossed with, as a cage is with the
// week.
pub fn interactions(design: Design, grouping: Size) -> List<List<Size>> {
  subsets_inside(design, grouping)
    .filter(indexes => not indexes.is_empty() and holds_several(design, grouping, indexes))
}

// Every set of the factors whose groups differ inside one unit of a tier, from the empty set on.
fn subsets_inside(design: Design, tier: Size) -> List<List<Size>> {
  var subsets: List<List<Size>> = [[]]
  for index, factor in design.factors {
    if factor.tier > tier and factor.has_groups() {
      subsets.append(subsets.map(subset => subset + [index]))
    }
  }

  subsets
}

// Whether a grouping that's split by these factors still holds several of their units, as a cage in
// one week holds several mice. Those share whatever happened there, so they need a random effect of
// their own, or the factors would be tested as though each were a replicate.
fn holds_several(design: Design, grouping: Size, indexes: [Size]) -> Bool {
  factors = indexes.map(index => design.factors[index])
  factors.all(factor => {
    parts = combination_count(factors.filter(other => other.tier <= factor.tier))
    design.nesting.size_of(grouping) * parts < design.nesting.size_of(factor.tier)
  })
}
