// Every ground on which a table has too little data, and which of them is given.
import ../rules/advice { lacks_clusters }
import ../rules/design { Design, Factor, dividers, groups_in_combination, ways }
import ../rules/methods { Method }
import ../rules/nesting { units_in }
import ./checking { Value }
import ./coverage {
  combination_counted, counted, outermost_counted, outermost_with_data, units_with_data,
}
import ./gathering { gather, is_complete, measured }

// These are positions among the design's factors, and among that factor's groups.
pub data Group { factor: Size, group: Size }

// Why a table has too little data. The counts are of the outermost units that have data, or that
// are complete. A combination has a group for each of `design.grouped_at(0)`.
pub type Shortfall =
  | thin_groups(List<Group>)
  | too_few_units(Size)
  | thin_combinations(List<List<Size>>)
  | too_few_sets(method: Method, complete: Size)
  | too_few_clusters(Size)

pub spec fn has_thin_group(design: Design, values: [Value]) -> Bool {
  any factor in design.factors {
    is_compared(design, factor)
      and any group in 0..factor.groups.size { counted(design, values, factor, group) < 2 }
  }
}

// How many outermost units have a measurement in every group of the only factor.
spec fn complete_sets(design: Design, values: [Value]) -> Int {
  factor = design.factors.first() else return 0
  range_list(0, units_in(design.nesting.tiers, 0))
    .count(unit => every group in 0..factor.groups.size {
      measured(design, values, group, unit).size > 0
    })
}

// What a method needs of a table, as README.md gives it. The limits are written out, so that a
// change to one of the code's constants is noticed.
pub spec fn is_enough(design: Design, values: [Value], method: Method) -> Bool {
  outermost_counted(design, values) >= 2
    and (every combination in 0..ways(dividers(design, 0)) {
      combination_counted(design, values, combination) >= 2
    })
    and (method.assumes != :matched
      or method == :blocked_anova
      or complete_sets(design, values) >= 2)
    and (method is not :count_mixed | :logistic_mixed | :ordinal_mixed
      or outermost_counted(design, values) >= 10)
}

// Gives the first ground that applies.
pub fn shortfall_in(design: Design, values: [Value], method: Method) -> Shortfall? {
  claim (result is none)
    == (not has_thin_group(design, values) and is_enough(design, values, method))

  groups = thin_groups(design, values)
  if not groups.is_empty() { return :thin_groups(groups) }

  counts = outermost_with_data(design, values)
  with_data = counts.sum()
  if with_data < 2 { return :too_few_units(with_data) }
  thin = List.filled_by(counts.size, at => Size(at)).filter(at => counts[at] < 2)
  if not thin.is_empty() {
    factors = design.grouped_at(0)
    return :thin_combinations(thin.map(combination => groups_in_combination(factors, combination)))
  }

  // The script's blocked ANOVA can use a partly filled block, and the other matched tests can't.
  if method.assumes == :matched and method != :blocked_anova {
    complete = count_complete(design, values)
    if complete < 2 { return :too_few_sets(method, complete) }
  }

  if lacks_clusters(method, with_data) { return :too_few_clusters(with_data) }
  none
}

// Times are taken as groups only if there's nothing else to compare.
pub fn is_compared(design: Design, factor: Factor) -> Bool {
  factor.has_named_groups() or (factor.kind == :time and design.factors.size == 1)
}

fn thin_groups(design: Design, values: [Value]) -> List<Group> {
  claim result.is_empty() == not has_thin_group(design, values)

  var thin = List<Group>()
  for index, factor in design.factors {
    if not is_compared(design, factor) { continue }
    for group in 0..factor.groups.size {
      if units_with_data(design, values, factor, group) < 2 {
        thin.push(Group { factor: index, group })
      }
    }
  }

  thin
}

fn count_complete(design: Design, values: [Value]) -> Size {
  claim result == complete_sets(design, values)

  grid = gather(design, values)
  List.filled_by(design.nesting.size_of(0), unit => is_complete(grid, unit)).count(it => it)
}
