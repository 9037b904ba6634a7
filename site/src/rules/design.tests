import ./nesting { Tier }
import ./nouns { Noun }

// Three trays hold two plants each.
fn trays_with(factor: Factor) -> Design {
  tiers: List<Tier> = [
    Tier { noun: Noun.from_plural("trays"), parents: [0, 0, 0] },
    Tier { noun: Noun.from_plural("plants"), parents: [0, 0, 1, 1, 2, 2] },
  ]
  Design {
    outcome: Outcome { name: "height", scale: :amount },
    nesting: Nesting { tiers },
    factors: [factor],
  }
}

fn water(tier: Size, given_to: Size, assignment: List<Size>) -> Factor {
  Factor { name: "water", kind: :treatment, groups: ["dry", "wet"], tier, given_to, assignment }
}

test "a treatment of trays counts trays" {
  factor = water(0, 0, [1, 0, 1])
  design = trays_with(factor)
  expect (design.sample_size(factor, 0), design.sample_size(factor, 1)) == (1, 2)
  expect design.replication(0) == (1, 2)
}

test "a treatment of plants counts plants, and a tray that lacks a group is noticed" {
  factor = water(1, 1, [0, 1, 0, 1, 1, 1])
  design = trays_with(factor)
  expect (design.sample_size(factor, 0), design.sample_size(factor, 1)) == (2, 4)
  expect design.replication(1) == (0, 2)
}

test "a unit that gets a treatment twice counts once" {
  factor = water(1, 0, [0, 1, 0, 1, 1, 1])
  expect trays_with(factor).sample_size(factor, 1) == 3
}
