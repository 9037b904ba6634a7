import random
import ../outputs/formula
import ../rules/answers { Answers }
import ../rules/fieldwork { fieldwork, seeds }
import ../rules/examples { Example }
import ../rules/reconstruct { reconstruct }
import ../rules/studies { simple }
import ./tables { Table, filled, numbers_up_to }

fn concluded(study: Answers, table: Table) -> Conclusion {
  design = reconstruct(study)
  :accepted(found) = checking.check_table(design, table.text()) else panic("the table fits")
  conclude(design, found)
}

fn worked(study: Answers, table: Table) -> Worked {
  :worked(found) = concluded(study, table) else panic("it has a result")
  found
}

fn Worked.values(self) -> List<List<F64>> { @groups.map(group => group.map(cell => cell.value())) }

test "a tray's mean is of its leaves, and not of its plants' means" {
  var table = tables.leaves()
  table.fill("leaf_area", "- - -")
  expect worked(Example.leaves.answers(), table).values() == [[146.0 / 7.0, 24.0], [27.0, 33.0]]
}

test "a paired test needs two whole pairs, though each group may have more" {
  study = simple(:amount, [4, 8], 1)
  expect concluded(study, filled(study, "1 2  3 -  - 6  - -")) == :too_few_pairs(1)
  expect concluded(study, filled(study, "1 2  3 -  5 -  - -")) == :thin_group
  found = worked(study, filled(study, "1 2  3 -  - -  7 9"))
  expect found.values() == [[1.0, 7.0], [2.0, 9.0]] and found.left_out == [1, 2]
}

test "an empty block is left out, and a partly filled one leaves the test to the script" {
  var table = tables.blocks()
  table.fill("yield", "- - -")
  found = worked(tables.blocks_study(), table)
  expect found.left_out == [0]
    and found.significance?.statistic is some(:f(_, _, bottom))
    and bottom == 8.0
  table.fill("yield", "- - - 24 -")
  expect concluded(tables.blocks_study(), table) is :partly_filled(_, [1])
}

test "Fisher's test of three groups is left to the script" {
  study = simple(:yes_no, [6], 0, groups: 3)
  expect concluded(study, filled(study, "1 0 1 1 0 0")) is :left_to_script(_)
}

test "a tray whose mean is 0 but for rounding doesn't vary from another" {
  study = simple(:amount, [4, 12], 0)
  table = filled(study, "0.1 0.2 -0.3  0 0 0  0.3 -0.1 -0.2  0.5 -0.5 0")
  expect worked(study, table).significance is none
}

// Follows the script on the table's text. It drops the empty rows, averages by the columns of the
// plan's unit and of the factor, and for a matched method keeps the complete sets.
fn by_the_script(design: Design, plan: Plan, table: Table) -> List<List<F64>> {
  header = table.rows[0]
  keys = formula.unit_columns(design, plan.tier).filter_map(name => header.find(name))
  group_at = header.find(formula.factor_column(design, 0)) else panic("it's a column")
  set_at = header.find(formula.column(design, :tier(plan.groupings.first() else 0)))
    else panic("so is this")
  var gathered = Map<(Text, Text, List<Text>), List<F64>>()
  for row in table.rows[1..] {
    number = row[header.size - 1].to_float() else continue
    gathered.get_or_insert((row[group_at], row[set_at], keys.map(at => row[at])), []).push(number)
  }

  names = design.factors[0].groups
  var groups = List.filled(names.size, List<(Int, F64)>())
  for (group, set, _), numbers in gathered {
    if plan.method.assumes == :matched and gathered.count((key, _) => key.1 == set) < names.size {
      continue
    }

    groups[names.find(group) else panic("it's a group")].push(
      (set.to_int() else panic("it's a number"), numbers.sum() / F64(numbers.size))
    )
  }

  groups.map(group => group.sorted_by(it => it.0).map(it => it.1))
}

fn made_up(seed: Int, are_lots_drawn: Bool) -> (Answers, Table) {
  study = Answers {
    ..fieldwork(seed).answers,
    scale: if seed % 4 == 0 { :yes_no } else { :amount },
  }

  var dice = random.new(seed), outcomes = ""
  empty_in_twenty = [0, 1, 6][dice.below(3)]
  for _ in 0..reconstruct(study).nesting.measurements() {
    value = dice.below(if study.scale == :yes_no { 2 } else { 100 })
    outcomes.add(if dice.below(20) < empty_in_twenty { "- " } else { "{value} " })
  }

  var table = filled(study, outcomes)
  if are_lots_drawn { table.draw_lots(edit dice, reconstruct(study)) }
  (study, table)
}

test "in any study, the test gets the values that the script would, and each unit once" {
  set_time_limit(120s)
  are_lots_drawn = each(false, true)
  var methods = Set<(Method, Bool)>()
  for seed in 0..seeds {
    (study, table) = made_up(seed, are_lots_drawn)
    :worked(found) = concluded(study, table) else continue
    design = reconstruct(study)
    methods.add((found.plan.method, found.plan.averages(design)))
    expect found.values() == by_the_script(design, found.plan, table)
    for group, used in found.groups {
      expect used.size <= design.sample_size(design.factors[0], group)
    }
  }

  // Each of the five was reached, and all but Fisher's with and without averaging.
  expect methods.size == 9
}

test "a referred study stays referred, whatever its data" {
  study =
    each(Example.tanks.answers(), Answers { ..simple(:amount, [50], 0), complications: [:moved] })
  expect concluded(study, filled(study, each("", numbers_up_to(50)))) == :still_referred
}
