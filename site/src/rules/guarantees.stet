// The page's promise about independence, stated about single units and not about how the advice is
// worked out.
import ./advice { advise }
import ./design { Design }
import ./nesting { Nesting, are_siblings_in, holder }

// Take any two of the values that the advised method is given. If they come from the same tray,
// plant or person, then the method doesn't assume independence, and it's told of something that the
// two share.
pub proof fn related_values_are_never_taken_as_independent(
  design: Design,
  first: Size,
  second: Size,
  outer: Size,
) {
  spec tiers = design.nesting.tiers
  claim if advise(design) returns :analysis(plan) {
    if are_related(design.nesting, plan.tier, first, second, outer) {
      plan.method.assumes != :independent and any shared in plan.groupings {
        holder(tiers, plan.tier, first, shared) == holder(tiers, plan.tier, second, shared)
      }
    }
  }

  if advise(design) returns :analysis(plan) {
    if are_related(design.nesting, plan.tier, first, second, outer) {
      related_units_have_a_grouping(design.nesting, plan.tier, first, second, outer)
    }
  }
}

// Whether these are two different units of `tier` that sit inside the same unit of `outer`.
pub spec fn are_related(nesting: Nesting, tier: Int, first: Int, second: Int, outer: Int) -> Bool {
  tiers = nesting.tiers
  0 <= outer < tier < tiers.size
    and 0 <= first < tiers[tier].parents.size
    and 0 <= second < tiers[tier].parents.size
    and first != second
    and holder(tiers, tier, first, outer) == holder(tiers, tier, second, outer)
}

// Going outward from two related units, there's a first tier where they meet, and there they're
// siblings.
proof fn related_units_have_a_grouping(
  nesting: Nesting,
  tier: Int,
  first: Int,
  second: Int,
  outer: Int,
) {
  require are_related(nesting, tier, first, second, outer)
  claim any shared in 0..tier {
    are_siblings_in(nesting.tiers[shared + 1])
      and holder(nesting.tiers, tier, first, shared) == holder(nesting.tiers, tier, second, shared)
  }

  parents = nesting.tiers[tier].parents
  if parents[first] != parents[second] {
    related_units_have_a_grouping(nesting, tier - 1, parents[first], parents[second], outer)
  }
}
