// Decides what an accepted table gets: a referral, the script or a result.
import ../rules/advice { Plan, advise }
import ../rules/design { Design }
import ../rules/methods { Method }
import ../statistics/significance { Significance, Test, significance }
import ./checking { Filled }
import ./coverage { counted }
import ./gathering { Cell, are_in_order, cells, gather, is_complete, measured }
import ./shortfall { Shortfall, has_thin_group, is_enough, shortfall_in }

// `groups` has the cells that the test used, and `left_out` the pairs or blocks that it didn't.
// `significance` is none if too little varies.
pub data Worked {
  plan: Plan,
  groups: List<List<Cell>>,
  left_out: List<Size>,
  significance: Significance?,
}

pub type Conclusion =
  | still_referred
  | too_little(Shortfall)
  | left_to_script(Plan)
  | partly_filled(plan: Plan, blocks: List<Size>)
  | worked(Worked)

// An accepted table and what it gets. Whatever reports on her data takes this whole, so that it has
// the design with her groups, and can't be handed the drawing's.
pub data Assessed { filled: Filled, conclusion: Conclusion }

table test_for(method: Method, groups: Size) -> Test? {
  :welch_t       | _ => :welch_t
  :paired_t      | _ => :paired_t
  :one_way_anova | _ => :welch_anova
  :blocked_anova | _ => :blocked_anova
  :fisher_exact  | 2 => :fisher_exact
  _              | _ => none
}

// The advice comes from the study as it was described, and the groups from the table.
pub fn conclude(described: Design, filled: Filled) -> Conclusion {
  spec hers = filled.design

  // A referred study stays referred, and data never send one to the script with another method.
  claim (result is :still_referred) == (advise(described) is :referral(_))
  claim if result is :left_to_script(plan) | :partly_filled(plan, _) {
    advise(described) == :analysis(plan)
  }

  // The page works out only the advised method, and only if it's one of its five.
  claim if result is :worked(found) {
    advise(described) == :analysis(found.plan)
      and hers.factors.size == 1
      and found.groups.size == hers.factors[0].groups.size
      and (found.plan.method is :welch_t | :paired_t | :one_way_anova | :blocked_anova
        or (found.plan.method == :fisher_exact and found.groups.size == 2))
  }

  // Nothing goes ahead with a group that has fewer than two units with data.
  claim if result is :worked(_) | :left_to_script(_) | :partly_filled(_, _) {
    every factor in hers.factors {
      if factor.has_named_groups() {
        every group in 0..factor.groups.size { counted(hers, filled.values, factor, group) >= 2 }
      }
    }
  }

  // Going by her own groups, a table is referred just if it has too little data. So no such table
  // gets a result, or is sent to the script.
  claim if advise(described) is :analysis(plan) {
    (result is :too_little(_))
      == (has_thin_group(hers, filled.values) or not is_enough(hers, filled.values, plan.method))
  }

  // A tray or a person counts once at most in each group, for the measurements that it has there.
  claim if result is :worked(found) {
    every group, used in found.groups {
      are_in_order(used) and every cell in used {
        not cell.measurements.is_empty()
          and identical(cell.measurements, measured(hers, filled.values, group, cell.unit))
      }
    }
  }

  // A matched test gets the same units in every group, and in the same order.
  claim if result is :worked(found) and found.plan.method.assumes == :matched {
    every one in found.groups {
      every other in found.groups {
        one.map(cell => Int(cell.unit)) == other.map(cell => Int(cell.unit))
      }
    }
  }

  :analysis(plan) = advise(described) else return :still_referred
  design = filled.design
  values = filled.values
  if shortfall_in(design, values, plan.method) is some(why) { return :too_little(why) }
  [factor] = design.factors[..] else return :left_to_script(plan)
  test = test_for(plan.method, factor.groups.size) else return :left_to_script(plan)

  grid = gather(design, values)
  is_matched = plan.method.assumes == :matched
  units = List.filled_by(design.nesting.size_of(0), unit => Size(unit))
  left_out = units.filter(unit => is_matched and not is_complete(grid, unit))
  if test == :blocked_anova {
    partial = left_out.filter(unit => grid.any(group => not group[unit].is_empty()))
    if not partial.is_empty() { return :partly_filled(plan, partial) }
  }

  groups = List.filled_by(grid.size, group => cells(grid, group, is_matched))
  tested = groups.map(group => group.map(cell => cell.value()))
  :worked(Worked {
    plan,
    groups,
    left_out,
    significance: significance(test, tested, largest(groups)),
  })
}

fn largest(groups: [List<Cell>]) -> F64 {
  var size = 0.0
  for group in groups {
    for cell in group {
      for number in cell.measurements { size = max(size, number.abs()) }
    }
  }

  size
}
