// Turns counts, such as "two warmed plants and three others in each tray", into single units.

pub data Dealt { parent: Size, combination: Size }

// `shares[parent][combination]` is how many of that parent's units have that combination of groups.
spec fn share_of(shares: [List<Size>], unit: Dealt) -> Int {
  row = shares.get(unit.parent) else return 0
  row.get(unit.combination) else 0
}

pub fn deal(shares: [List<Size>]) -> List<Dealt> {
  // No unit is lost, invented or put in another group.
  claim every unit: Dealt { result.count_of(unit) == share_of(shares, unit) }
  claim every unit in result {
    unit.parent < shares.size and unit.combination < shares[unit.parent].size
  }

  claim result.size == shares.sum(row => row.sum())
  claim every parent, row in shares { result.count(unit => unit.parent == parent) == row.sum() }

  var units = List<Dealt>()
  for parent, row in shares {
    for combination, share in row {
      invariant every unit: Dealt {
        is_done = unit.parent < parent or (unit.parent == parent and unit.combination < combination)
        units.count_of(unit) == if is_done { share_of(shares, unit) } else { 0 }
      }

      units.append(List.filled(share, Dealt { parent, combination }))
    }
  }

  units
}

expect deal([[1, 2], [0, 1]]).map(it => (it.parent, it.combination))
  == [(0, 0), (0, 1), (0, 1), (1, 1)]
