// Gathers the measurements of a study with one factor, by group and by outermost unit.
import ../rules/design { Design }
import ../rules/nesting { holder, units_in }
import ../statistics/significance { mean }
import ./checking { Value }

// What one of the outermost units has in one group. The test gets their mean.
pub data Cell { unit: Size, measurements: List<F64> }

pub fn Cell.value(self) -> F64 { mean(@measurements) }

pub spec fn are_in_order(used: [Cell]) -> Bool {
  every later in 0..used.size {
    every earlier in 0..later { used[earlier].unit < used[later].unit }
  }
}

// The numbers in the rows that are inside this outermost unit, and in this group of the factor.
pub spec fn measured(design: Design, values: [Value], group: Int, unit: Int) -> [F64] {
  last = values.last() else return []
  (tiers, row) = (design.nesting.tiers, values.size - 1)
  before = measured(design, values[..row], group, unit)
  :number(number) = last else return before
  factor = design.factors.first() else return before
  is_here = holder(tiers, tiers.size - 1, row, 0) == unit
    and factor.assignment.get(holder(tiers, tiers.size - 1, row, factor.tier)) == group
  if is_here { before + [number] } else { before }
}

// The measurements of the only factor's groups, by group and then by outermost unit. These methods
// are only advised if such a unit has just one of the plan's units in a group, so these are the
// rows that the script averages.
pub fn gather(design: Design, values: [Value]) -> List<List<List<F64>>> {
  claim result.size == design.factors[0].groups.size and is_gathered(design, values, result)

  (nesting, factor) = (design.nesting, design.factors[0])
  var grid = List.filled(factor.groups.size, List.filled(nesting.size_of(0), List<F64>()))
  for row, value in values {
    if value is :number(number) {
      grid[design.group_of(factor, row)][nesting.unit_of(row, 0)].push(number)
    }
  }

  grid
}

spec fn is_gathered(design: Design, values: [Value], grid: [List<List<F64>>]) -> Bool {
  every group, units in grid {
    units.size == units_in(design.nesting.tiers, 0) and every unit, numbers in units {
      identical(numbers[..], measured(design, values, group, unit))
    }
  }
}

spec fn has_all(grid: [List<List<F64>>], unit: Int) -> Bool {
  every units in grid { units.get(unit) is some(numbers) and numbers.size > 0 }
}

pub fn is_complete(grid: [List<List<F64>>], unit: Size) -> Bool {
  claim result == has_all(grid, unit)

  grid.all(group => not group[unit].is_empty())
}

pub fn cells(grid: [List<List<F64>>], group: Size, is_matched: Bool) -> List<Cell> {
  claim are_in_order(result) and every cell in result {
    cell.unit < grid[group].size
      and not cell.measurements.is_empty()
      and identical(cell.measurements, grid[group][cell.unit])
  }

  claim if is_matched {
    result.map(cell => Int(cell.unit))
      == range_list(0, grid[group].size).filter(unit => has_all(grid, unit))
  }

  var found = List<Cell>()
  for unit, measurements in grid[group] {
    if not measurements.is_empty() and (not is_matched or is_complete(grid, unit)) {
      found.push(Cell { unit, measurements })
    }
  }

  found
}
