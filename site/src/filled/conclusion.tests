import random
import ../outputs/data_sheet
import ../outputs/formula
import ../rules/answers { Answers }
import ../rules/examples { Example }
import ../rules/fieldwork { fieldwork, seeds }
import ../rules/reconstruct { reconstruct }
import ../rules/studies { simple }
import ./shortfall { Group }
import ./tables { Table, filled, numbers_up_to }

fn concluded(study: Answers, table: Table) -> Conclusion {
  design = reconstruct(study)
  :accepted(found) = checking.check_table(design, table.text()) else panic("the table fits")
  conclude(design, found)
}

fn worked(study: Answers, table: Table) -> Worked {
  :worked(found) = concluded(study, table) else panic("it has a result")
  found
}

fn Worked.values(self) -> List<List<F64>> { @groups.map(group => group.map(cell => cell.value())) }

test "a tray's mean is of its leaves, and not of its plants' means" {
  var table = tables.leaves()
  table.fill("leaf_area", "- - -")
  expect worked(Example.leaves.answers(), table).values() == [[146.0 / 7.0, 24.0], [27.0, 33.0]]
}

test "a paired test needs two whole pairs, though each group may have more" {
  study = simple(:amount, [4, 8], 1)
  expect concluded(study, filled(study, "1 2  3 -  - 6  - -"))
    == :too_little(:too_few_sets(:paired_t, 1))
  expect concluded(study, filled(study, "1 2  3 -  5 -  - -"))
    == :too_little(:thin_groups([Group { factor: 0, group: 1 }]))
  found = worked(study, filled(study, "1 2  3 -  - -  7 9"))
  expect found.values() == [[1.0, 7.0], [2.0, 9.0]] and found.left_out == [1, 2]
}

test "an empty block is left out, and a partly filled one leaves the test to the script" {
  var table = tables.blocks()
  table.fill("yield", "- - -")
  found = worked(tables.blocks_study(), table)
  expect found.left_out == [0]
    and found.significance?.statistic is some(:f(_, _, bottom))
    and bottom == 8.0
  table.fill("yield", "- - - 24 -")
  expect concluded(tables.blocks_study(), table) is :partly_filled(_, [1])
}

test "Fisher's test of three groups is left to the script" {
  study = simple(:yes_no, [6], 0, groups: 3)
  expect concluded(study, filled(study, "1 0 1 1 0 0")) is :left_to_script(_)
}

test "a tray whose mean is 0 but for rounding doesn't vary from another" {
  study = simple(:amount, [4, 12], 0)
  table = filled(study, "0.1 0.2 -0.3  0 0 0  0.3 -0.1 -0.2  0.5 -0.5 0")
  expect worked(study, table).significance is none
}

// Follows the script on the table's text. It drops the empty rows, averages by the columns of the
// plan's unit and of the factor, and for a matched method keeps the complete sets.
fn by_the_script(design: Design, plan: Plan, table: Table) -> List<List<F64>> {
  header = table.rows[0]
  keys = formula.unit_columns(design, plan.tier).filter_map(name => header.find(name))
  group_at = header.find(formula.factor_column(design, 0)) else panic("it's a column")
  set_at = header.find(formula.column(design, :tier(plan.groupings.first() else 0)))
    else panic("so is this")
  var gathered = Map<(Text, Text, List<Text>), List<F64>>()
  for row in table.rows[1..] {
    number = row[header.size - 1].to_float() else continue
    gathered.get_or_insert((row[group_at], row[set_at], keys.map(at => row[at])), []).push(number)
  }

  names = design.factors[0].groups
  var groups = List.filled(names.size, List<(Int, F64)>())
  for (group, set, _), numbers in gathered {
    if plan.method.assumes == :matched and gathered.count((key, _) => key.1 == set) < names.size {
      continue
    }

    groups[names.find(group) else panic("it's a group")].push(
      (set.to_int() else panic("it's a number"), numbers.sum() / F64(numbers.size))
    )
  }

  groups.map(group => group.sorted_by(it => it.0).map(it => it.1))
}

fn made_up(seed: Int, are_lots_drawn: Bool) -> (Answers, Table) {
  study = Answers {
    ..fieldwork(seed).answers,
    scale: if seed % 4 == 0 { :yes_no } else { :amount },
  }

  var dice = random.new(seed), outcomes = ""
  empty_in_twenty = [0, 1, 6][dice.below(3)]
  for _ in 0..reconstruct(study).nesting.measurements() {
    value = dice.below(if study.scale == :yes_no { 2 } else { 100 })
    outcomes.add(if dice.below(20) < empty_in_twenty { "- " } else { "{value} " })
  }

  var table = filled(study, outcomes)
  if are_lots_drawn { table.draw_lots(edit dice, reconstruct(study)) }
  (study, table)
}

test "in any study, the test gets the values that the script would, and each unit once" {
  set_time_limit(120s)
  are_lots_drawn = each(false, true)
  var methods = Set<(Method, Bool)>()
  for seed in 0..seeds {
    (study, table) = made_up(seed, are_lots_drawn)
    :worked(found) = concluded(study, table) else continue
    design = reconstruct(study)
    methods.add((found.plan.method, found.plan.averages(design)))
    expect found.values() == by_the_script(design, found.plan, table)
    for group, used in found.groups {
      expect used.size <= design.sample_size(design.factors[0], group)
    }
  }

  // Each of the five was reached, and all but Fisher's with and without averaging.
  expect methods.size == 9
}

// The first rule that a table breaks, going by its text alone. Every study here has trays
// outermost.
fn broken_rule(design: Design, plan: Plan, blank: Table, table: Table) -> Str? {
  trays = Set.of(table.under(["tray"])).size
  if trays < 2 { return "two trays" }

  for index, factor in design.factors {
    if not factor.has_groups() or (factor.kind == :time and design.factors.size > 1) { continue }
    names: List<Text> = [
      formula.factor_column(design, index),
      formula.column(design, :tier(factor.given_to)),
    ]
    if fewest_things(blank, table, names) < 2 { return "groups" }
  }

  outermost = design.grouped_at(0).map(factor => factor.name)
  if fewest_things(blank, table, outermost + ["tray"]) < 2 { return "combinations" }

  if plan.method.assumes == :matched and plan.method != :blocked_anova {
    set = formula.column(design, :tier(plan.groupings[0]))
    var groups_in = Map<Text, Set<Text>>()
    for row in table.under([set, formula.factor_column(design, 0)]) {
      groups_in.get_or_insert(row[0], Set()).add(row[1])
    }

    if groups_in.count((_, it) => it.size == design.factors[0].groups.size) < 2 { return "sets" }
  }

  is_generalized = plan.method.assumes == :grouped and design.outcome.scale != :amount
  if is_generalized and trays < 10 { "ten trays" } else { none }
}

// The last heading is of things, and the others are of groups. This is the fewest things that the
// table has in any of the blank table's combinations of those groups.
fn fewest_things(blank: Table, table: Table, headings: [Text]) -> Size {
  last = headings.size - 1
  var things = Map.of(blank.under(headings), row => (row[..last].join("|"), Set<Text>()))
  for row in table.under(headings) { things[row[..last].join("|")].add(row[last]) }
  things.values().map(it => it.size).min() else panic("a blank table has rows")
}

test "in any study, a table is referred just if it has too little data" {
  set_time_limit(120s)
  var broken = Set<Text>()
  for seed in 0..seeds {
    study = fieldwork(seed).answers
    design = reconstruct(study)
    :analysis(plan) = advise(design) else continue
    var dice = random.new(seed), blank = filled(study, "")
    for at, column in data_sheet.columns(design) {
      if column.instruction is none or column.source == :order { continue }
      for edit row in blank.rows[1..] { row[at] = "1" }
    }

    // Whole trays are lost, and then single rows.
    for (lost_trays, lost_rows) in [(1, 0), (3, 0), (7, 0), (0, 6), (3, 8)] {
      var table = copy blank
      table.draw_lots(edit dice, design)
      gone = List
        .filled_by(design.nesting.size_of(0), tray => "{tray + 1}")
        .filter(_ => dice.below(10) < lost_trays)
      table.rows.retain(
        row => row[0] == "tray" or not (gone.has(row[0]) or dice.below(10) < lost_rows)
      )

      rule = broken_rule(design, plan, blank, table)
      if rule is some(name) { broken.add(name) }
      conclusion = concluded(study, table)
      expect (conclusion is :too_little(_)) == (rule is not none)

      // A test that the page works out needs nothing but its groups and its pairs.
      if conclusion is :too_little(why) and test_for(plan.method, 2) is not none {
        expect why is :thin_groups(_) | :too_few_sets(:paired_t, _)
      }
    }
  }

  expect broken.size == 5
}

test "a referred study stays referred, whatever its data" {
  study =
    each(Example.tanks.answers(), Answers { ..simple(:amount, [50], 0), complications: [:moved] })
  expect concluded(study, filled(study, each("", numbers_up_to(50)))) == :still_referred
}
