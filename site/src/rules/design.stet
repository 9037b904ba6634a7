// A study, written out unit by unit. Every figure, drawing and table on the page is read from this.
import json { Json }
import ./nesting { Nesting, has_no_empty_unit, holder }

pub type Scale = amount | count | yes_no | rating | category | time_to_event
pub Scale is Json

pub data Outcome { name: Text, scale: Scale }

// Something that might explain the outcome. An `observed` factor's groups were found and not
// assigned, as species are. A `number` has no groups.
pub type FactorKind = treatment | observed | number | time

// `assignment` has the group of each unit in `tier`, and is empty for a number. `given_to` is the
// tier whose units received the factor. It's the same tier, unless they got each group in turn.
// `treatment` is its position among the answers' treatments, which time isn't one of.
pub data Factor {
  name: Text,
  kind: FactorKind,
  groups: List<Text>,
  tier: Size,
  given_to: Size,
  assignment: List<Size> = [],
  treatment: Size? = none,
} where given_to <= tier

pub fn Factor.has_groups(self) -> Bool { @kind != :number }

// Whether its groups are ones that the study's owner named.
pub fn Factor.has_named_groups(self) -> Bool { @kind is :treatment | :observed }

pub fn Factor.is_in_turn(self) -> Bool { @kind == :treatment and @given_to != @tier }

// Something about a study that its tiers and factors can't express.
pub type Complication = crossed | moved | neighbors | dropouts | other
pub Complication is Json

// Unless it's a number, the factor puts each of this many units in one of its groups.
pub spec fn assigns_all(factor: Factor, units: Int) -> Bool {
  if factor.has_groups() {
    factor.assignment.size == units
      and every group in factor.assignment { group < factor.groups.size }
  }
}

pub type Design {
  pub readonly outcome: Outcome,
  pub readonly nesting: Nesting,
  pub readonly factors: List<Factor>,
  pub readonly complications: List<Complication> = [],
}
  where every factor in factors {
    factor.tier < nesting.tiers.size and factor.assignment.size <= nesting.size_of(factor.tier)
  }
  claim has_no_empty_unit(@nesting.tiers)
  claim every factor in @factors { assigns_all(factor, @nesting.size_of(factor.tier)) }

pub fn Design.new(
  take outcome: Outcome,
  take nesting: Nesting,
  take factors: List<Factor>,
  take complications: List<Complication>,
) -> Design {
  proved require has_no_empty_unit(nesting.tiers)
  proved require every factor in factors {
    factor.tier < nesting.tiers.size and assigns_all(factor, nesting.size_of(factor.tier))
  }

  Design { outcome, nesting, factors, complications }
}

// Whether this unit of the tier `given_to` received the group, for good or for a turn.
pub spec fn received(nesting: Nesting, factor: Factor, unit: Int, group: Int) -> Bool {
  any part in 0..factor.assignment.size {
    factor.assignment[part] == group
      and holder(nesting.tiers, factor.tier, part, factor.given_to) == unit
  }
}

pub spec fn recipients(nesting: Nesting, factor: Factor, group: Int) -> Int {
  tier = nesting.tiers.get(factor.given_to) else return 0
  range_list(0, tier.parents.size).count(unit => received(nesting, factor, unit, group))
}

pub fn Design.sample_size(self, factor: Factor, group: Size) -> Size {
  require factor.tier < @nesting.tiers.size
  require factor.assignment.size <= @nesting.size_of(factor.tier)

  // It's the exact count of the units that the group was assigned to.
  claim result == recipients(@nesting, factor, group)

  // However many leaves are measured, and however often, it's never more than the trays.
  claim result <= @nesting.size_of(factor.given_to)

  var has_received = List.filled(@nesting.size_of(factor.given_to), false)
  for part, assigned in factor.assignment {
    invariant every unit in 0..has_received.size {
      has_received[unit] == any done in 0..part {
        factor.assignment[done] == group
          and holder(@nesting.tiers, factor.tier, done, factor.given_to) == unit
      }
    }

    if assigned == group {
      has_received[@nesting.ancestor(factor.tier, part, factor.given_to)] = true
    }
  }

  has_received.count(it => it)
}

pub fn Design.sample_sizes(self, factor: Factor) -> List<Size> {
  List.filled_by(factor.groups.size, group => @sample_size(factor, group))
}

// The factors with groups that differ among the units of this tier.
pub fn Design.grouped_at(self, tier: Size) -> List<Factor> {
  @factors.filter(factor => factor.tier == tier and factor.has_groups())
}

// How many ways there are to pick one group from each of these factors.
pub fn combination_count(factors: [Factor]) -> Size {
  var count: Size = 1
  for factor in factors {
    if factor.has_groups() { count *= factor.groups.size }
  }

  count
}

// The fewest and the most units that any parent has in any combination of this tier's groups.
pub fn Design.replication(self, tier: Size) -> (Int, Int) {
  factors = @grouped_at(tier)
  var counts = Map<(Size, Size), Int>()
  for unit, parent in @nesting.tiers[tier].parents {
    counts.get_or_insert((parent, combination_of(factors, unit)), 0) += 1
  }

  has_gap = counts.size < @nesting.parent_count(tier) * combination_count(factors)
  (if has_gap { 0 } else { counts.values().min() else 0 }, counts.values().max() else 0)
}

// Numbers a unit's combination of groups, with the last factor changing fastest.
pub fn combination_of(factors: [Factor], unit: Size) -> Size {
  var combination: Size = 0
  for factor in factors {
    combination = combination * factor.groups.size + factor.assignment[unit]
  }

  combination
}
