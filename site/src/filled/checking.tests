import random
import ../rules/answers { Answers, Repeats, Treatment }
import ../rules/examples { Example }
import ../rules/fieldwork { fieldwork, seeds }
import ../rules/reconstruct { reconstruct }
import ../rules/studies { simple }
import ./tables { Table, filled, numbers_up_to }

fn checked(study: Answers, table: Table) -> Checked {
  check_table(reconstruct(study), table.text())
}

fn faults(study: Answers, table: Table) -> List<(Int, Fault)> {
  match checked(study, table) {
    :accepted(_) => []
    :refused(wrong) => wrong.map(it => (it.line.number, it.fault))
    :unreadable(_) => panic("these tables have their columns")
  }
}

test "a mistyped group or a second line for a row is wrong, even if the first was too" {
  var table = tables.pots()
  table.set(6, "line", "1.1")
  table.set(7, "pot", "06")
  table.set(3, "height", "12 cm")
  table.rows.append([table.rows[1], tables.pots().rows[2]])
  expect faults(tables.pots_study(), table) == [
    (3, :bad_value(2)), (6, :no_such_row), (7, :no_such_row), (14, :repeated_row(2)),
    (15, :repeated_row(3)),
  ]
}

test "each kind of outcome takes just what its instruction asks for" {
  (scale, good, bad) = each(
    (Scale.amount, "-1.5 0 2e3 .5 +4", "NA 1,5 5% inf 1e999"),
    (Scale.count, "0 7 3.0", "-1 2.5 many"),
    (Scale.yes_no, "0 1", "2 -1 0.5 yes TRUE"),
    (Scale.rating, "-2 0 3 3.5", "good"),
    (Scale.category, "Aa aa 1.10 NA", ""),
    (Scale.time_to_event, "0 2.5", "-1 >30"),
  )
  study = simple(scale, [12], 0)
  first_bad = good.words().list().size + 2
  expect faults(study, filled(study, "{good} {bad}"))
    == List.filled_by(bad.words().list().size, at => (first_bad + at, Fault.bad_value(2)))
}

test "a number that a comma has split is wrong" {
  var table = tables.pots()
  table.rows[4].push("5")
  expect faults(tables.pots_study(), table) == [(5, :split_number)]
}

test "a time is missing without its event, which is 0 or 1" {
  study = simple(:time_to_event, [4], 0)
  var table = filled(study, "5 6 - 8")
  table.fill("event", "1 - 1 0")
  expect checked(study, table) == :accepted([:number(5.0), :missing, :missing, :number(8.0)])
  table.fill("event", "2 1 no")
  expect faults(study, table) == [(2, :bad_value(3)), (4, :bad_value(3))]
}

test "a tray has one age, and a row without it is missing" {
  study = Answers {
    ..simple(:amount, [3, 6], 0),
    treatments: [Treatment { name: "age", origin: :number, level: 0 }],
  }

  var table = filled(study, numbers_up_to(6))
  table.fill("age", "30 30.0 - 31 - -")
  expect checked(study, table)
    == :accepted([:number(1.0), :number(2.0), :missing, :number(4.0), :missing, :missing])
  table.fill("age", "30 31 old 31 32 32")
  expect faults(study, table) == [(3, :disagrees(2, 2)), (4, :bad_value(2))]
}

test "an order may be empty, or else puts each person's turns in different places" {
  study = Example.coffee.answers()
  var table = tables.coffee()
  table.fill("order", "1 2 1 - 1 2 1 2 1 2 1 2  2 1 - 1 2 1 2 1 2 1 2 1")
  expect checked(study, table) == checked(study, tables.coffee())
  table.fill("order", "0 3 1.5 1")
  expect faults(study, table)
    == [(2, :bad_value(1)), (3, :bad_value(1)), (4, :bad_value(1)), (17, :shared_order(5))]
}

test "all the rows of one turn have the same order" {
  var study = simple(:amount, [2, 4], 0)
  study.repeats = Repeats { kind: :in_turn, level: 0, scope: :one_time }
  var table = filled(study, numbers_up_to(8))
  table.fill("order", "1 1 2 2 2 2 1 1")
  expect faults(study, table).is_empty()
  table.fill("order", "1 2")
  expect faults(study, table) == [(3, :disagrees(1, 2))]
}

test "a name that could run as a formula fits with the download's mark, or without it" {
  var study = simple(:amount, [6], 0)
  study.treatments[0].groups = ["+N", "=1+1", "'+N", "a, -b", "'tis", "\"x\""]
  var table = filled(study, numbers_up_to(6))
  expect table.rows[1][1] == "'+N" and faults(study, table).is_empty()
  table.fill("heat", "+N =1+1")
  expect faults(study, table).is_empty()
}

test "in any study, each value reaches its own row, in whatever order the lines come" {
  seed = each(0..seeds)
  study = Answers { ..fieldwork(seed).answers, scale: :amount }
  design = reconstruct(study)
  var dice = random.new(seed), table = filled(study, ""), lines = List<List<Text>>()
  var expected = List<Value>()
  columns = data_sheet.columns(design)
  for row, edit cells in table.rows[1..] {
    var value = Value.number(F64(row))
    for at, column in columns {
      if column.instruction is none or column.source == :order { continue }
      cells[at] = if column.source == :outcome { "{row}" } else { "40" }
      if dice.below(10) == 0 { (cells[at], value) = ("", :missing) }
    }

    if dice.below(10) == 0 { value = :missing } else { lines.push(cells) }
    expected.push(value)
  }

  dice.shuffle(edit lines)
  lines.insert(0, table.rows[0])
  expect checked(study, Table { rows: lines }) == :accepted(expected)
}

test "orders and ages are accepted just if every two lines agree, in whatever order they come" {
  var dice = random.new(each(0..400)), study = simple(:amount, [2, 4], 0)
  study.repeats = Repeats { kind: :in_turn, level: 0, scope: :one_time }
  study.treatments.push(Treatment { name: "age", origin: :number, level: 0 })
  var table = filled(study, numbers_up_to(8))
  expect table.rows[0] == ["tray", "order", "plant", "age", "heat", "outcome"]
  for edit row in table.rows[1..] {
    for at in [1, 3] { row[at] = ["", "", "", "1", "2"][dice.below(5)] }
  }

  do_all_agree = table.rows[1..].all(one => table.rows[1..].all(other => do_agree(one, other)))
  dice.shuffle(edit table.rows[1..])
  expect faults(study, table).is_empty() == do_all_agree
}

fn do_agree(one: [Text], other: [Text]) -> Bool {
  if one[0] != other[0] { return true }
  is_age_alike = one[3] == "" or other[3] == "" or one[3] == other[3]
  is_age_alike and (one[1] == "" or other[1] == "" or (one[1] == other[1]) == (one[4] == other[4]))
}
