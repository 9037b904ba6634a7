// Decides what an accepted table gets, and gathers the values for its test.
import ../rules/advice { Plan, advise, lacks_clusters }
import ../rules/design { Design, dividers, ways }
import ../rules/methods { Method }
import ../rules/nesting { holder, units_in }
import ../statistics/significance { Significance, Test, mean, significance }
import ./checking { Filled, Value }
import ./coverage {
  combination_counted, counted, has_thin_group, outermost_counted, outermost_with_data,
}

// What one of the outermost units has in one group. The test gets their mean.
pub data Cell { unit: Size, measurements: List<F64> }

pub fn Cell.value(self) -> F64 { mean(@measurements) }

// `groups` has the cells that the test used, and `left_out` the pairs or blocks that it didn't.
// `significance` is none if too little varies.
pub data Worked {
  plan: Plan,
  groups: List<List<Cell>>,
  left_out: List<Size>,
  significance: Significance?,
}

// Why a table has too little data. The counts are of the outermost units that have data, or that
// are complete, and the combinations are those of the outermost units' groups.
pub type Shortfall =
  | thin_group
  | too_few_units(Size)
  | thin_combinations(List<Size>)
  | too_few_sets(method: Method, complete: Size)
  | too_few_clusters(Size)

pub type Conclusion =
  | still_referred
  | too_little(Shortfall)
  | left_to_script(Plan)
  | partly_filled(plan: Plan, blocks: List<Size>)
  | worked(Worked)

table test_for(method: Method, groups: Size) -> Test? {
  :welch_t       | _ => :welch_t
  :paired_t      | _ => :paired_t
  :one_way_anova | _ => :welch_anova
  :blocked_anova | _ => :blocked_anova
  :fisher_exact  | 2 => :fisher_exact
  _              | _ => none
}

spec fn are_in_order(used: [Cell]) -> Bool {
  every later in 0..used.size {
    every earlier in 0..later { used[earlier].unit < used[later].unit }
  }
}

// The numbers in the rows that are inside this outermost unit, and in this group of the factor.
spec fn measured(design: Design, values: [Value], group: Int, unit: Int) -> [F64] {
  last = values.last() else return []
  (tiers, row) = (design.nesting.tiers, values.size - 1)
  before = measured(design, values[..row], group, unit)
  :number(number) = last else return before
  factor = design.factors.first() else return before
  is_here = holder(tiers, tiers.size - 1, row, 0) == unit
    and factor.assignment.get(holder(tiers, tiers.size - 1, row, factor.tier)) == group
  if is_here { before + [number] } else { before }
}

// How many outermost units have a measurement in every group of the only factor.
spec fn complete_sets(design: Design, values: [Value]) -> Int {
  factor = design.factors.first() else return 0
  range_list(0, units_in(design.nesting.tiers, 0))
    .count(unit => every group in 0..factor.groups.size {
      measured(design, values, group, unit).size > 0
    })
}

// What a method needs of a table, as README.md gives it. The limits are written out, so that a
// change to one of the code's constants is noticed.
spec fn is_enough(design: Design, values: [Value], method: Method) -> Bool {
  outermost_counted(design, values) >= 2
    and (every combination in 0..ways(dividers(design, 0)) {
      combination_counted(design, values, combination) >= 2
    })
    and (method.assumes != :matched
      or method == :blocked_anova
      or complete_sets(design, values) >= 2)
    and (method is not :count_mixed | :logistic_mixed | :ordinal_mixed
      or outermost_counted(design, values) >= 10)
}

// The advice comes from the study as it was described, and the groups from the table.
pub fn conclude(described: Design, filled: Filled) -> Conclusion {
  spec hers = filled.design

  // A referred study stays referred, and data never send one to the script with another method.
  claim (result is :still_referred) == (advise(described) is :referral(_))
  claim if result is :left_to_script(plan) | :partly_filled(plan, _) {
    advise(described) == :analysis(plan)
  }

  // The page works out only the advised method, and only if it's one of its five.
  claim if result is :worked(found) {
    advise(described) == :analysis(found.plan)
      and hers.factors.size == 1
      and found.groups.size == hers.factors[0].groups.size
      and (found.plan.method is :welch_t | :paired_t | :one_way_anova | :blocked_anova
        or (found.plan.method == :fisher_exact and found.groups.size == 2))
  }

  // Nothing goes ahead with a group that has fewer than two units with data.
  claim if result is :worked(_) | :left_to_script(_) | :partly_filled(_, _) {
    every factor in hers.factors {
      if factor.has_named_groups() {
        every group in 0..factor.groups.size { counted(hers, filled.values, factor, group) >= 2 }
      }
    }
  }

  // Going by her own groups, a table is referred just if it has too little data. So no such table
  // gets a result, or is sent to the script.
  claim if advise(described) is :analysis(plan) {
    (result is :too_little(_))
      == (has_thin_group(hers, filled.values) or not is_enough(hers, filled.values, plan.method))
  }

  // A tray or a person counts once at most in each group, for the measurements that it has there.
  claim if result is :worked(found) {
    every group, used in found.groups {
      are_in_order(used) and every cell in used {
        not cell.measurements.is_empty()
          and identical(cell.measurements, measured(hers, filled.values, group, cell.unit))
      }
    }
  }

  // A matched test gets the same units in every group, and in the same order.
  claim if result is :worked(found) and found.plan.method.assumes == :matched {
    every one in found.groups {
      every other in found.groups {
        one.map(cell => Int(cell.unit)) == other.map(cell => Int(cell.unit))
      }
    }
  }

  :analysis(plan) = advise(described) else return :still_referred
  design = filled.design
  values = filled.values
  if shortfall_in(design, values, plan.method) is some(why) { return :too_little(why) }
  [factor] = design.factors[..] else return :left_to_script(plan)
  test = test_for(plan.method, factor.groups.size) else return :left_to_script(plan)

  grid = gather(design, values)
  is_matched = plan.method.assumes == :matched
  units = List.filled_by(design.nesting.size_of(0), unit => Size(unit))
  left_out = units.filter(unit => is_matched and not is_complete(grid, unit))
  if test == :blocked_anova {
    partial = left_out.filter(unit => grid.any(group => not group[unit].is_empty()))
    if not partial.is_empty() { return :partly_filled(plan, partial) }
  }

  groups = List.filled_by(grid.size, group => cells(grid, group, is_matched))
  tested = groups.map(group => group.map(cell => cell.value()))
  :worked(Worked {
    plan,
    groups,
    left_out,
    significance: significance(test, tested, largest(groups)),
  })
}

fn shortfall_in(design: Design, values: [Value], method: Method) -> Shortfall? {
  claim (result is none)
    == (not has_thin_group(design, values) and is_enough(design, values, method))

  if has_thin_group(design, values) { return :thin_group }
  counts = outermost_with_data(design, values)
  with_data = counts.sum()
  if with_data < 2 { return :too_few_units(with_data) }
  thin = List.filled_by(counts.size, at => Size(at)).filter(at => counts[at] < 2)
  if not thin.is_empty() { return :thin_combinations(thin) }

  // The script's blocked ANOVA can use a partly filled block, and the other matched tests can't.
  if method.assumes == :matched and method != :blocked_anova {
    complete = count_complete(design, values)
    if complete < 2 { return :too_few_sets(method, complete) }
  }

  if lacks_clusters(method, with_data) { return :too_few_clusters(with_data) }
  none
}

fn count_complete(design: Design, values: [Value]) -> Size {
  claim result == complete_sets(design, values)

  grid = gather(design, values)
  List.filled_by(design.nesting.size_of(0), unit => is_complete(grid, unit)).count(it => it)
}

// The measurements of the only factor's groups, by group and then by outermost unit. These methods
// are only advised if such a unit has just one of the plan's units in a group, so these are the
// rows that the script averages.
fn gather(design: Design, values: [Value]) -> List<List<List<F64>>> {
  claim result.size == design.factors[0].groups.size and is_gathered(design, values, result)

  (nesting, factor) = (design.nesting, design.factors[0])
  var grid = List.filled(factor.groups.size, List.filled(nesting.size_of(0), List<F64>()))
  for row, value in values {
    if value is :number(number) {
      grid[design.group_of(factor, row)][nesting.unit_of(row, 0)].push(number)
    }
  }

  grid
}

spec fn is_gathered(design: Design, values: [Value], grid: [List<List<F64>>]) -> Bool {
  every group, units in grid {
    units.size == units_in(design.nesting.tiers, 0) and every unit, numbers in units {
      identical(numbers[..], measured(design, values, group, unit))
    }
  }
}

spec fn has_all(grid: [List<List<F64>>], unit: Int) -> Bool {
  every units in grid { units.get(unit) is some(numbers) and numbers.size > 0 }
}

fn is_complete(grid: [List<List<F64>>], unit: Size) -> Bool {
  claim result == has_all(grid, unit)

  grid.all(group => not group[unit].is_empty())
}

fn cells(grid: [List<List<F64>>], group: Size, is_matched: Bool) -> List<Cell> {
  claim are_in_order(result) and every cell in result {
    cell.unit < grid[group].size
      and not cell.measurements.is_empty()
      and identical(cell.measurements, grid[group][cell.unit])
  }

  claim if is_matched {
    result.map(cell => Int(cell.unit))
      == range_list(0, grid[group].size).filter(unit => has_all(grid, unit))
  }

  var found = List<Cell>()
  for unit, measurements in grid[group] {
    if not measurements.is_empty() and (not is_matched or is_complete(grid, unit)) {
      found.push(Cell { unit, measurements })
    }
  }

  found
}

fn largest(groups: [List<Cell>]) -> F64 {
  var size = 0.0
  for group in groups {
    for cell in group {
      for number in cell.measurements { size = max(size, number.abs()) }
    }
  }

  size
}
