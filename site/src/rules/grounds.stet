// The grounds for referral as README.md gives them, for claims to hold the code to. The limits are
// written out, so that a change to one of the code's constants is noticed.
import ./advice { Obstacle }
import ./design { Design, has_at_least, recipients, ways }
import ./nesting { are_siblings_in, units_above, units_in }

pub spec fn applies(design: Design, obstacle: Obstacle) -> Bool {
  tiers = design.nesting.tiers
  match obstacle {
    :complication(kind) => design.complications.has(kind)
    :single_unit => units_in(tiers, 0) < 2
    :unreplicated => not is_replicated(design) or not has_at_least(design, 0, 2)
    :incomplete(tier) => 0 < tier < tiers.size and not has_at_least(design, tier, 1)
    :too_few_for_numbers(tier) => spare_units(design, tier) < 1
      and any factor in design.factors { factor.kind == :number and factor.tier == tier }
    :switched_together(tier) => any factor in design.factors {
      factor.is_in_turn()
        and factor.given_to == tier
        and units_in(tiers, tier) < units_above(tiers, factor.tier)
    }
    :long_series => any factor in design.factors {
      factor.kind == :time and factor.groups.size > 12
    }
    :no_standard_method =>
      design.outcome.scale is :category | :time_to_event and is_clustered(design)

    // This one alone doesn't force a referral, since a matched test may serve.
    :too_few_clusters => design.outcome.scale is :count | :yes_no | :rating
      and is_clustered(design)
      and units_in(tiers, 0) < 10
      and any factor in design.factors { factor.tier > 0 }
  }
}

pub spec fn is_replicated(design: Design) -> Bool {
  every factor in design.factors {
    if factor.has_named_groups() {
      every group in 0..factor.groups.size { recipients(design.nesting, factor, group) >= 2 }
    }
  }
}

pub spec fn is_clustered(design: Design) -> Bool {
  any outer in 0..design.nesting.tiers.size - 1 { are_siblings_in(design.nesting.tiers[outer + 1]) }
}

pub spec fn spare_units(design: Design, tier: Int) -> Int {
  here = design.factors.filter(factor => factor.tier == tier)
  outside = design.factors.filter(factor => factor.tier < tier)
  fitted = (ways(here) - 1) * ways(outside) + here.count(factor => factor.kind == :number)
  added = units_in(design.nesting.tiers, tier) - units_above(design.nesting.tiers, tier)
  if tier > 0 and added == 0 { spare_units(design, tier - 1) - fitted } else { added - fitted }
}
