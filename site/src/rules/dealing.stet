// Turns counts, such as "two warmed plants and three others in each tray", into single units.

pub data Dealt { parent: Size, combination: Size }

// `shares[parent][combination]` is how many of that parent's units have that combination of groups.
spec fn share_of(shares: [List<Size>], unit: Dealt) -> Int {
  row = shares.get(unit.parent) else return 0
  row.get(unit.combination) else 0
}

// How many of one parent's units are in a group, where `groups` has each combination's group.
pub spec fn share_for(row: [Int], groups: [Size], group: Int) -> Int {
  range_list(0, row.size).sum(at => if groups.get(at) == group { row[at] } else { 0 })
}

pub spec fn in_group(units: [Dealt], groups: [Size], group: Int) -> Int {
  units.count(unit => groups.get(unit.combination) == group)
}

pub fn deal(shares: [List<Size>]) -> List<Dealt> {
  // No unit is lost, invented or put in another group.
  claim every unit: Dealt { result.count_of(unit) == share_of(shares, unit) }
  claim every unit in result {
    unit.parent < shares.size and unit.combination < shares[unit.parent].size
  }

  claim result.size == shares.sum(row => row.sum())
  claim every parent, row in shares { result.count(unit => unit.parent == parent) == row.sum() }
  claim every groups: List<Size> {
    every group: Size {
      in_group(result, groups, group) == shares.sum(row => share_for(row, groups, group))
    }
  }

  var units = List<Dealt>()
  for parent, row in shares {
    invariant every groups: List<Size> {
      every group: Size {
        in_group(units, groups, group)
          == shares[..parent].sum(done => share_for(done, groups, group))
      }
    }

    spec earlier = units
    for combination, share in row {
      invariant every unit: Dealt {
        is_done = unit.parent < parent or (unit.parent == parent and unit.combination < combination)
        units.count_of(unit) == if is_done { share_of(shares, unit) } else { 0 }
      }

      invariant every groups: List<Size> {
        every group: Size {
          in_group(units, groups, group)
            == in_group(earlier, groups, group)
              + range_list(0, combination)
                .sum(at => if groups.get(at) == group { row[at] } else { 0 })
        }
      }

      units.append(List.filled(share, Dealt { parent, combination }))
    }
  }

  units
}

expect deal([[1, 2], [0, 1]]).map(it => (it.parent, it.combination))
  == [(0, 0), (0, 1), (0, 1), (1, 1)]
