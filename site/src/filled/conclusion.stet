// Decides what an accepted table gets, and gathers the values for its test.
import ../rules/advice { Plan, advise }
import ../rules/design { Design }
import ../rules/methods { Method }
import ../statistics/significance { Significance, Test, mean, significance }
import ./checking { Value }
import ./coverage { group_of, has_thin_group }

// What one of the outermost units has in one group. The test gets their mean.
pub data Cell { unit: Size, measurements: List<F64> }

pub fn Cell.value(self) -> F64 { mean(@measurements) }

// `groups` has the cells that the test used, and `left_out` the pairs or blocks that it didn't.
// `significance` is none if too little varies.
pub data Worked {
  plan: Plan,
  groups: List<List<Cell>>,
  left_out: List<Size>,
  significance: Significance?,
}

pub type Conclusion =
  | still_referred
  | thin_group
  | too_few_pairs(Size)
  | left_to_script(Plan)
  | partly_filled(plan: Plan, blocks: List<Size>)
  | worked(Worked)

table test_for(method: Method, groups: Size) -> Test? {
  :welch_t       | _ => :welch_t
  :paired_t      | _ => :paired_t
  :one_way_anova | _ => :welch_anova
  :blocked_anova | _ => :blocked_anova
  :fisher_exact  | 2 => :fisher_exact
  _              | _ => none
}

pub fn conclude(design: Design, values: [Value]) -> Conclusion {
  :analysis(plan) = advise(design) else return :still_referred
  if has_thin_group(design, values) { return :thin_group }
  [factor] = design.factors[..] else return :left_to_script(plan)
  test = test_for(plan.method, factor.groups.size) else return :left_to_script(plan)

  grid = gather(design, values)
  is_matched = plan.method.assumes == :matched
  units = List.filled_by(design.nesting.size_of(0), unit => Size(unit))
  left_out = units.filter(unit => is_matched and not is_complete(grid, unit))
  if test == :paired_t and units.size - left_out.size < 2 {
    return :too_few_pairs(units.size - left_out.size)
  }

  if test == :blocked_anova {
    partial = left_out.filter(unit => grid.any(group => not group[unit].is_empty()))
    if not partial.is_empty() { return :partly_filled(plan, partial) }
  }

  groups = List.filled_by(grid.size, group => cells(grid, group, is_matched))
  tested = groups.map(group => group.map(cell => cell.value()))
  :worked(Worked {
    plan,
    groups,
    left_out,
    significance: significance(test, tested, largest(groups)),
  })
}

// The measurements of the only factor's groups, by group and then by outermost unit. These methods
// are only advised if such a unit has just one of the plan's units in a group, so these are the
// rows that the script averages.
fn gather(design: Design, values: [Value]) -> List<List<List<F64>>> {
  (nesting, factor) = (design.nesting, design.factors[0])
  var grid = List.filled(factor.groups.size, List.filled(nesting.size_of(0), List<F64>()))
  for row, value in values {
    if value is :number(number) {
      grid[group_of(design, factor, row)][nesting.ancestor(nesting.innermost(), row, 0)].push(
        number
      )
    }
  }

  grid
}

fn is_complete(grid: [List<List<F64>>], unit: Size) -> Bool {
  grid.all(group => not group[unit].is_empty())
}

fn cells(grid: [List<List<F64>>], group: Size, is_matched: Bool) -> List<Cell> {
  var found = List<Cell>()
  for unit, measurements in grid[group] {
    if not measurements.is_empty() and (not is_matched or is_complete(grid, unit)) {
      found.push(Cell { unit, measurements })
    }
  }

  found
}

fn largest(groups: [List<Cell>]) -> F64 {
  var size = 0.0
  for group in groups {
    for cell in group {
      for number in cell.measurements { size = max(size, number.abs()) }
    }
  }

  size
}
