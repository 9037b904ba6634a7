// Two trays hold three pots, which have a plant each, and those have five leaves.
fn greenhouse() -> Nesting {
  Nesting {
    tiers: [
      Tier { noun: Noun.from_plural("trays"), parents: [0, 0] },
      Tier { noun: Noun.from_plural("pots"), parents: [0, 1, 1] },
      Tier { noun: Noun.from_plural("plants"), parents: [0, 1, 2] },
      Tier { noun: Noun.from_plural("leaves"), parents: [2, 0, 1, 2, 2] },
    ],
  }
}

test "each leaf is traced to its tray" {
  expect List.filled_by(5, leaf => greenhouse().ancestor(3, leaf, 0)) == [1, 0, 1, 1, 1]
}

test "a pot with one plant isn't a grouping" {
  expect greenhouse().groupings(3) == [0, 2]
  expect greenhouse().groupings(0).is_empty()
}

test "the spread is the least and the most that a parent holds" {
  expect greenhouse().spread(3) == (1, 3)
  expect greenhouse().is_even(2) and not greenhouse().is_even(1)
}
