// The few words that say what in a design is independent.
import ../rules/design { Design, Factor }
import ../rules/nesting { Nesting }
import ../rules/nouns { Noun }

pub fn headline(design: Design) -> Text {
  nesting = design.nesting
  measured = nesting.measurements().with_noun("measurement", "measurements")
  units = nesting.size_of(0)
  independent =
    units.with_noun("independent {nesting.noun(0).one}", "independent {nesting.noun(0).many}")
  if not design.complications.is_empty() { return "{measured}, from at most {independent}" }
  if units < nesting.measurements() { return "{measured}, but only {independent}" }
  "{measured}, from {independent}"
}

// What to call one unit of a tier. A mouse in one week is a "mouse-week".
pub fn unit_noun(nesting: Nesting, tier: Size) -> Noun {
  noun = nesting.noun(tier)
  if nesting.tiers[tier].kind != :occasions { return noun }
  followed = nesting.noun(tier - 1).one
  Noun { one: "{followed}-{noun.one}", many: "{followed}-{noun.many}" }
}

pub fn units_counted(nesting: Nesting, tier: Size) -> Text {
  unit_noun(nesting, tier).counted(nesting.size_of(tier))
}

// Gives "40 leaves in 8 plants in 4 trays".
pub fn inside_out(nesting: Nesting) -> Text {
  List.filled_by(nesting.tiers.size, tier => units_counted(nesting, tier)).reversed().join(" in ")
}

// Gives "5 leaves" or "15 to 27 pupils", for what one parent holds.
pub fn held_by_each(nesting: Nesting, tier: Size) -> Text {
  (fewest, most) = nesting.spread(tier)
  held = nesting.noun(tier).counted(most)
  if fewest == most { held } else { "{fewest.with_commas()} to {held}" }
}

pub fn tier_role(design: Design, tier: Size) -> Text {
  nesting = design.nesting
  if tier == 0 {
    return if design.complications.is_empty() { "independent" } else { "may be linked" }
  }

  parent = unit_noun(nesting, tier - 1).one
  match nesting.tiers[tier].kind {
    :things => "{held_by_each(nesting, tier)} per {parent}"
    :occasions | :turns | :readings => "same {parent}, {nesting.spread(tier).0.with_commas()} times"
  }
}

// Gives, for example, "applied to trays".
pub fn placement(design: Design, factor: Factor) -> Text {
  noun = design.nesting.noun(factor.given_to)
  match factor.kind {
    :treatment if factor.is_in_turn() => "given to each {noun.one} in turn"
    :treatment => "applied to {noun.many}"
    :observed => "a trait of {noun.many}"
    :number => "a number for each {noun.one}"
    :time => "followed in each {noun.one}"
  }
}
