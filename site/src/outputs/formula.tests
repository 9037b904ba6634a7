// Reads the columns that a script names, and gathers the downloaded table's rows by them as R
// would.
import csv
import ../rules/fieldwork { fieldwork, seeds }
import ./script_helpers { Script, between, script_if_advised }

// Numbers the rows so that those gathered together have the same number. The numbers are given out
// in order, so two ways of gathering are the same just if their lists are equal.
type Gathering = List<Size>

fn gathered(keys: [Text]) -> Gathering {
  var numbers = Map<Text, Size>(), found = List<Size>()
  for key in keys {
    next = numbers.size
    found.push(numbers.get_or_insert(key, next))
  }

  found
}

fn crossed(first: Gathering, second: Gathering) -> Gathering {
  gathered(List.filled_by(first.size, row => "{first[row]} {second[row]}"))
}

fn piles(gathering: Gathering) -> Size { Set.of(gathering).size }

data Run { design: Design, plan: Plan, script: Text, sheet: List<List<Text>> }

fn run_for(seed: Int) -> Run? {
  Script { design, plan, text } = try script_if_advised(fieldwork(seed).answers)
  Run { script: text, sheet: csv.rows(data_sheet.to_csv(design), ','), design, plan }
}

fn Run.by_columns(self, names: Str, separator: Str) -> Gathering {
  places =
    names.split_text(separator).list().map(it => @sheet[0].find(it) else panic("it's a column"))
  gathered(@sheet[1..].map(row => places.map(place => row[place]).join("|")))
}

fn Run.by_unit(self, tier: Size) -> Gathering {
  nesting = @design.nesting
  gathered(List.filled_by(nesting.measurements(), row => "{nesting.unit_of(row, tier)}"))
}

fn Run.by_group(self, index: Size) -> Gathering {
  gathered(List.filled_by(@sheet.size - 1, row => data_sheet.cell(@design, row, :factor(index))))
}

// Which rows go into each of the values that the method is given.
fn Run.values(self) -> Gathering {
  match between(@script, "aggregate(outcome ~ ", ",")[..] {
    [keys] => @by_columns(keys, " + ")
    else => List.filled_by(@sheet.size - 1, row => Size(row))
  }
}

test "the script averages each of the plan's units by itself, and never across groups" {
  run = run_for(each(0..seeds)) else return
  values = run.values()
  expect values == run.by_unit(run.plan.tier)
  for index in 0..run.design.factors.size { expect crossed(values, run.by_group(index)) == values }
  if run.plan.method.assumes == :independent { expect values == run.by_columns("tray", ":") }

  // Amounts are averaged only if that loses nothing, so each mean is of the same number of rows.
  if run.design.outcome.scale == :amount {
    var rows = List.filled(piles(values), 0)
    for value in values { rows[value] += 1 }
    expect rows.min() == rows.max()
  }
}

test "a matched script has one value for each tray in each group" {
  run = run_for(each(0..seeds)) else return
  if run.plan.method.assumes != :matched { return }
  [keys] = (between(run.script, "list(", ")") + between(run.script, "aov(outcome ~ ", ", data"))[..]
    else panic("it names them")
  (set, some(group)) =
    keys.cut_text(if keys.has('+') { " + " } else { ", " }) else panic("there are two")
  (sets, groups) = (run.by_columns(set, ":"), run.by_columns(group, ":"))
  expect sets == run.by_columns("tray", ":") and groups == run.by_group(0)
  expect crossed(sets, groups) == run.values()
  expect piles(run.values()) == piles(sets) * piles(groups)
}

test "a mixed model has one random effect for each thing that several values share" {
  run = run_for(each(0..seeds)) else return
  effects = between(run.script, "(1 | ", ")").map(names => run.by_columns(names, ":"))
  expect effects.is_empty() == (run.plan.method.assumes != :grouped)
  if effects.is_empty() { return }

  // R can't fit an effect for each value, or the same one twice, and none may join two trays.
  expect not effects.has(run.values()) and Set.of(effects).size == effects.size
  expect effects.all(effect => crossed(effect, run.by_unit(0)) == effect)
  for tier in 0..run.plan.tier {
    units = run.by_unit(tier)
    expect units == run.values() or effects.has(units)

    // So does each part of a unit with some groups in common, if it has several treated things.
    var parts: List<(Gathering, Size)> = [(units, 0)]
    for index, factor in run.design.factors {
      if not factor.has_groups() { continue }
      groups = run.by_group(index)
      parts.append(parts.map(((part, inner)) => (crossed(part, groups), max(inner, factor.tier))))
    }

    for (part, inner) in parts {
      expect piles(part) >= run.design.nesting.size_of(inner) or effects.has(part)
    }
  }
}
