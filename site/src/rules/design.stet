// A study, written out unit by unit. Every figure, drawing and table on the page is read from this.
import json { Json }
import ./nesting { Nesting, has_no_empty_unit, holder, units_above }

pub type Scale = amount | count | yes_no | rating | category | time_to_event
pub Scale is Json

pub data Outcome { name: Text, scale: Scale }

// Something that might explain the outcome. An `observed` factor's groups were found and not
// assigned, as species are. A `number` has no groups.
pub type FactorKind = treatment | observed | number | time

// `assignment` has the group of each unit in `tier`, and is empty for a number. `given_to` is the
// tier whose units received the factor. It's the same tier, unless they got each group in turn.
// `treatment` is its position among the answers' treatments, which time isn't one of.
pub data Factor {
  name: Text,
  kind: FactorKind,
  groups: List<Text>,
  tier: Size,
  given_to: Size,
  assignment: List<Size> = [],
  treatment: Size? = none,
} where given_to <= tier

pub fn Factor.has_groups(self) -> Bool { @kind != :number }

// Whether its groups are ones that the study's owner named.
pub fn Factor.has_named_groups(self) -> Bool { @kind is :treatment | :observed }

pub fn Factor.is_in_turn(self) -> Bool { @kind == :treatment and @given_to != @tier }

// Whether each of its things is in one of its named groups for good, and not just for a turn. A
// filled-in table says which.
pub fn Factor.is_had_once(self) -> Bool { @has_named_groups() and @given_to == @tier }

pub fn Factor.sorts(self, tier: Size) -> Bool { @is_had_once() and @tier == tier }

// Something about a study that its tiers and factors can't express.
pub type Complication = crossed | moved | neighbors | dropouts | other
pub Complication is Json

// Unless it's a number, the factor puts each of this many units in one of its groups.
pub spec fn assigns_all(factor: Factor, units: Int) -> Bool {
  if factor.has_groups() {
    factor.assignment.size == units
      and every group in factor.assignment { group < factor.groups.size }
  }
}

pub type Design {
  pub readonly outcome: Outcome,
  pub readonly nesting: Nesting,
  pub readonly factors: List<Factor>,
  pub readonly complications: List<Complication> = [],
}
  where every factor in factors {
    factor.tier < nesting.tiers.size and factor.assignment.size <= nesting.size_of(factor.tier)
  }
  claim has_no_empty_unit(@nesting.tiers)
  claim every factor in @factors { assigns_all(factor, @nesting.size_of(factor.tier)) }

pub fn Design.new(
  take outcome: Outcome,
  take nesting: Nesting,
  take factors: List<Factor>,
  take complications: List<Complication>,
) -> Design {
  proved require has_no_empty_unit(nesting.tiers)
  proved require every factor in factors {
    factor.tier < nesting.tiers.size and assigns_all(factor, nesting.size_of(factor.tier))
  }

  Design { outcome, nesting, factors, complications }
}

// Whether this unit of the tier `given_to` received the group, for good or for a turn.
pub spec fn received(nesting: Nesting, factor: Factor, unit: Int, group: Int) -> Bool {
  any part in 0..factor.assignment.size {
    factor.assignment[part] == group
      and holder(nesting.tiers, factor.tier, part, factor.given_to) == unit
  }
}

pub spec fn recipients(nesting: Nesting, factor: Factor, group: Int) -> Int {
  tier = nesting.tiers.get(factor.given_to) else return 0
  range_list(0, tier.parents.size).count(unit => received(nesting, factor, unit, group))
}

pub fn Design.sample_size(self, factor: Factor, group: Size) -> Size {
  require factor.tier < @nesting.tiers.size
  require factor.assignment.size <= @nesting.size_of(factor.tier)

  // It's the exact count of the units that the group was assigned to.
  claim result == recipients(@nesting, factor, group)

  // However many leaves are measured, and however often, it's never more than the trays.
  claim result <= @nesting.size_of(factor.given_to)

  var has_received = List.filled(@nesting.size_of(factor.given_to), false)
  for part, assigned in factor.assignment {
    invariant every unit in 0..has_received.size {
      has_received[unit] == any done in 0..part {
        factor.assignment[done] == group
          and holder(@nesting.tiers, factor.tier, done, factor.given_to) == unit
      }
    }

    if assigned == group {
      has_received[@nesting.ancestor(factor.tier, part, factor.given_to)] = true
    }
  }

  has_received.count(it => it)
}

pub fn Design.sample_sizes(self, factor: Factor) -> List<Size> {
  claim result.size == factor.groups.size
  claim every group, size in result { size == recipients(@nesting, factor, group) }

  List.filled_by(factor.groups.size, group => @sample_size(factor, group))
}

pub fn Design.group_of(self, factor: Factor, row: Size) -> Size {
  factor.assignment[@nesting.unit_of(row, factor.tier)]
}

// The factors with groups that differ among the units of this tier.
pub fn Design.grouped_at(self, tier: Size) -> List<Factor> {
  @factors.filter(factor => factor.tier == tier and factor.has_groups())
}

// How many ways there are to pick one group from each of these factors.
pub spec fn ways(factors: [Factor]) -> Int {
  claim result >= 0

  last = factors.last() else return 1
  ways(factors[..factors.size - 1]) * if last.has_groups() { last.groups.size } else { 1 }
}

pub fn combination_count(factors: [Factor]) -> Size {
  claim result == ways(factors)

  var count: Size = 1
  for factor in factors {
    if factor.has_groups() { count *= factor.groups.size }
  }

  count
}

pub spec fn dividers(design: Design, tier: Int) -> [Factor] {
  design.factors.filter(factor => factor.tier == tier and factor.has_groups())
}

// How many units of a tier have this parent, and the combination of groups with this number.
pub spec fn replicates(design: Design, tier: Int, parent: Int, combination: Int) -> Int {
  parents = design.nesting.tiers.get(tier)?.parents else return 0
  range_list(0, parents.size).count(
    unit => parents[unit] == parent and numbered(dividers(design, tier), unit) == combination
  )
}

pub spec fn has_at_least(design: Design, tier: Int, fewest: Int) -> Bool {
  every combination in 0..ways(dividers(design, tier)) {
    every parent in 0..units_above(design.nesting.tiers, tier) {
      replicates(design, tier, parent, combination) >= fewest
    }
  }
}

pub spec fn has_at_most(design: Design, tier: Int, most: Int) -> Bool {
  every combination in 0..ways(dividers(design, tier)) {
    every parent in 0..units_above(design.nesting.tiers, tier) {
      replicates(design, tier, parent, combination) <= most
    }
  }
}

// The fewest and the most units that any parent has in any combination of this tier's groups.
pub fn Design.replication(self, tier: Size) -> (Int, Int) {
  require tier < @nesting.tiers.size
  claim has_at_least(self, tier, result.0) and not has_at_least(self, tier, result.0 + 1)
  claim has_at_most(self, tier, result.1)

  counts = @replicate_counts(tier)
  var fewest = counts[0][0], most = fewest
  for row in counts {
    for count in row { (fewest, most) = (min(fewest, count), max(most, count)) }
  }

  (fewest, most)
}

fn Design.replicate_counts(self, tier: Size) -> List<List<Int>> {
  require tier < @nesting.tiers.size
  claim result.size == ways(dividers(self, tier)) and every combination, row in result {
    row.size == units_above(@nesting.tiers, tier)
      and every parent, count in row { count == replicates(self, tier, parent, combination) }
  }

  (factors, parents) = (@grouped_at(tier), @nesting.tiers[tier].parents[..])
  var counts = List.filled(combination_count(factors), List.filled(@nesting.parent_count(tier), 0))
  for unit, parent in parents {
    invariant counts.size == ways(factors) and every combination, row in counts {
      row.size == units_above(@nesting.tiers, tier) and every above, count in row {
        count == range_list(0, unit)
          .count(done => parents[done] == above and numbered(factors, done) == combination)
      }
    }

    counts[combination_of(factors, unit)][parent] += 1
  }

  counts
}

// Numbers a unit's combination of groups, with the last factor changing fastest.
pub spec fn numbered(factors: [Factor], unit: Int) -> Int {
  last = factors.last() else return 0
  numbered(factors[..factors.size - 1], unit) * last.groups.size
    + (last.assignment.get(unit) else 0)
}

pub fn combination_of(factors: [Factor], unit: Size) -> Size {
  claim result == numbered(factors, unit)

  var combination: Size = 0
  for factor in factors {
    combination = combination * factor.groups.size + factor.assignment[unit]
  }

  combination
}

// Each factor's group in the combination with this number.
pub fn groups_in_combination(factors: [Factor], combination: Size) -> List<Size> {
  // It gives back the groups of any unit that has this number.
  claim result.size == factors.size
  claim every unit: Size {
    if is_in_groups(factors, unit) and numbered(factors, unit) == combination {
      every at, factor in factors { factor.assignment.get(unit) == result[at] }
    }
  }

  last = factors.last() else return []
  groups_in_combination(factors[..factors.size - 1], combination / last.groups.size)
    + [combination % last.groups.size]
}

spec fn is_in_groups(factors: [Factor], unit: Int) -> Bool {
  every factor in factors {
    factor.assignment.get(unit) is some(group) and group < factor.groups.size
  }
}
