// What sits inside what. A study is a forest whose tiers run from the outermost things down to the
// single measurements. Repeats are a tier too: the weeks in which a plant was measured sit inside
// that plant, just as its leaves do. So "paired", "repeated" and "nested" all mean one thing here,
// which is that two units have an ancestor in common.
import ./nouns { Noun }

pub type TierKind = things | occasions | turns | readings

// A unit is known by its position in its tier. `parents` has each unit's position in the tier
// above, or 0 in the outermost tier, where the parent is the study as a whole.
pub data Tier { kind: TierKind = :things, noun: Noun, parents: List<Size> }

pub data Nesting { tiers: List<Tier> }
  where tiers.size >= 1 and every tier in 1..tiers.size {
    every parent in tiers[tier].parents { parent < tiers[tier - 1].parents.size }
  }

pub fn Nesting.size_of(self, tier: Size) -> Size { @tiers[tier].parents.size }

pub fn Nesting.noun(self, tier: Size) -> read Noun { @tiers[tier].noun }

// Gives, for example, "4 trays".
pub fn Nesting.counted(self, tier: Size) -> Text { @noun(tier).counted(@size_of(tier)) }

// The tier that has a unit for each measurement.
pub fn Nesting.innermost(self) -> Size { @tiers.size - 1 }

pub fn Nesting.measurements(self) -> Size { @size_of(@innermost()) }

pub fn Nesting.parent_count(self, tier: Size) -> Size {
  if tier == 0 { 1 } else { @size_of(tier - 1) }
}

pub spec fn units_in(tiers: [Tier], tier: Int) -> Int { tiers.get(tier)?.parents.size else 0 }

pub spec fn units_above(tiers: [Tier], tier: Int) -> Int {
  if tier == 0 { 1 } else { units_in(tiers, tier - 1) }
}

// Whether these units' parents are the first `count`, each of which has at least one.
pub spec fn fills(parents: [Int], count: Int) -> Bool {
  (every parent in parents { parent < count }) and (every unit in 0..count { parents.has(unit) })
}

// Whether every unit has a measurement somewhere inside it.
pub spec fn has_no_empty_unit(tiers: [Tier]) -> Bool {
  every at, tier in tiers { fills(tier.parents, units_above(tiers, at)) }
}

// The unit of the tier `outer` that holds this unit of `tier`.
pub spec fn holder(tiers: [Tier], tier: Int, unit: Int, outer: Int) -> Int {
  if not (0 <= outer < tier < tiers.size) { return unit }
  holder(tiers, tier - 1, tiers[tier].parents.get(unit) else 0, outer)
}

pub fn Nesting.ancestor(self, tier: Size, unit: Size, outer: Size) -> Size {
  require outer <= tier < @tiers.size and unit < @size_of(tier)
  claim result == holder(@tiers, tier, unit, outer) and result < @size_of(outer)

  if tier == outer { unit } else { @ancestor(tier - 1, @tiers[tier].parents[unit], outer) }
}

// The unit of this tier that a measurement is in. Measurements are the blank table's rows.
pub fn Nesting.unit_of(self, row: Size, tier: Size) -> Size { @ancestor(@innermost(), row, tier) }

// Whether two units of this tier have the same parent.
pub spec fn are_siblings_in(tier: Tier) -> Bool {
  any later in 0..tier.parents.size {
    any earlier in 0..later { tier.parents[earlier] == tier.parents[later] }
  }
}

pub fn Tier.has_siblings(self) -> Bool {
  claim result == are_siblings_in(self)

  var seen = Set<Size>()
  for unit, parent in @parents {
    invariant every known in seen {
      any earlier in 0..unit { @parents[earlier] == known }
    }

    if seen.has(parent) { return true }
    seen.add(parent)
  }

  false
}

// The tiers that tie units of `tier` together, outermost first. A pot that holds one plant ties
// nothing together, so it isn't among them.
pub fn Nesting.groupings(self, tier: Size) -> List<Size> {
  require tier < @tiers.size
  claim every outer in result { outer < tier }
  claim every outer in 0..tier { result.has(outer) == are_siblings_in(@tiers[outer + 1]) }

  var found = List<Size>()
  for outer in 0..tier {
    if @tiers[outer + 1].has_siblings() { found.push(outer) }
  }

  found
}

// The fewest and the most units of this tier that any one parent holds.
pub fn Nesting.spread(self, tier: Size) -> (Int, Int) {
  var held = List.filled(@parent_count(tier), 0)
  for parent in @tiers[tier].parents { held[parent] += 1 }
  (held.min() else 0, held.max() else 0)
}

pub fn Nesting.is_even(self, tier: Size) -> Bool {
  (fewest, most) = @spread(tier)
  fewest == most
}

// The number that people know a unit by. Things are numbered through the whole study, and repeats
// start again for each thing, whose first repeats all come before any of their second.
pub fn Nesting.number(self, tier: Size, unit: Size) -> Size {
  if @tiers[tier].kind == :things { unit + 1 } else { unit / @parent_count(tier) + 1 }
}

// If no unit is empty, a tier has more units than one outside it wherever there are siblings
// between.
pub proof fn siblings_add_units(tiers: [Tier], outer: Int, inner: Int) {
  require has_no_empty_unit(tiers) and 0 <= outer <= inner < tiers.size
  claim units_in(tiers, outer) <= units_in(tiers, inner)
  claim every at in outer..inner {
    if are_siblings_in(tiers[at + 1]) { units_in(tiers, outer) < units_in(tiers, inner) }
  }

  if outer < inner {
    siblings_add_units(tiers, outer, inner - 1)
    pigeonhole(range_list(0, units_in(tiers, inner - 1)), unit => unit, tiers[inner].parents)
  }
}
