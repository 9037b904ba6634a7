import random
import ../rules/answers { Answers, Repeats, Treatment }
import ../rules/examples { Example }
import ../rules/fieldwork { fieldwork, seeds }
import ../rules/reconstruct { reconstruct }
import ../rules/studies { simple }
import ./tables { Sorting, Table, filled, numbers_up_to, picked }

fn checked(study: Answers, table: Table) -> Checked {
  check_table(reconstruct(study), table.text())
}

fn accepted(study: Answers, values: List<Value>) -> Checked {
  :accepted(Filled { design: reconstruct(study), values })
}

fn faults(study: Answers, table: Table) -> List<(Int, Fault)> {
  match checked(study, table) {
    :accepted(_) => []
    :refused(wrong) => wrong.map(it => (it.line.number, it.fault))
    :crowded(_) | :unreadable(_) => panic("these tables have their columns and sizes")
  }
}

test "a mistyped group or a second line for a row is wrong, even if the first was too" {
  var table = tables.pots()
  table.set(6, "line", "1.100")
  table.set(7, "pot", "06")
  table.set(3, "height", "12 cm")
  table.rows.append([table.rows[1], tables.pots().rows[2]])
  expect faults(tables.pots_study(), table) == [
    (3, :bad_value(2)), (6, :no_such_group(1)), (7, :no_such_row), (14, :repeated_row(2)),
    (15, :repeated_row(3)),
  ]
}

test "each kind of outcome takes just what its instruction asks for" {
  (scale, good, bad) = each(
    (Scale.amount, "-1.5 0 2e3 .5 +4", "NA 1,5 5% inf 1e999"),
    (Scale.count, "0 7 3.0", "-1 2.5 many"),
    (Scale.yes_no, "0 1", "2 -1 0.5 yes TRUE"),
    (Scale.rating, "-2 0 3 3.5", "good"),
    (Scale.category, "Aa aa 1.10 NA", ""),
    (Scale.time_to_event, "0 2.5", "-1 >30"),
  )
  study = simple(scale, [12], 0)
  first_bad = good.words().list().size + 2
  expect faults(study, filled(study, "{good} {bad}"))
    == List.filled_by(bad.words().list().size, at => (first_bad + at, Fault.bad_value(2)))
}

test "a number that a comma has split is wrong" {
  var table = tables.pots()
  table.rows[4].push("5")
  expect faults(tables.pots_study(), table) == [(5, :split_number)]
}

// The pots' table as it's typed by hand, with a column of notes anywhere. Its heading is drawn as a
// note is, and some lines have nothing but a note.
fn typed_with_notes(edit dice: random.Rng, separator: Str, notes: [Text]) -> Text {
  var rows = tables.pots().rows
  for _ in 0..dice.below(3) { rows.insert(1 + dice.below(rows.size), ["", "", ""]) }
  place = dice.below(4)
  for edit row in rows {
    row.insert(place, if dice.below(5) == 0 { notes[dice.below(notes.size)] } else { "dry" })
  }

  rows.map(row => row.join(separator)).join(["\n", "\r\n", "\r"][dice.below(3)])
}

test "whatever quotes are in the notes, no typed line is ever counted as missing" {
  separator = each(",", "\t")
  whole = checked(tables.pots_study(), tables.pots())
  design = reconstruct(tables.pots_study())
  var dice = random.new(1), refusals = 0
  for _ in 0..2000 {
    text = typed_with_notes(edit dice, separator, [`"`, `"`, ` " `, `""`, `5" pot`, `pot 5"`, ""])
    verdict = check_table(design, text)
    if verdict is :accepted(_) { expect verdict == whole } else { refusals += 1 }
  }

  // Tabs leave no doubt about where a cell ends.
  expect if separator == "," { 0 < refusals < 2000 } else { refusals == 0 }
}

test "a swallowing quote is named, in the header, beside no pot or in a pot's own cell" {
  (text, line) = each(
    ("pot,line,height,\"\n1,1.1,10,\"\n2,1.1,12,", 1),
    ("pot,line,height,note\n,,,\"\n1,1.1,10,\"", 2),
    ("pot,line,height\n1,1.1,10\n\",1.1,12\n\",1.1,11", 3),
    ("pot,line,height,note\n1,1.1,10,\n1,1.1,12,\"\n3,1.1,11,\"", 3),
  )
  :refused([wrong]) = check_table(reconstruct(tables.pots_study()), text) else panic("it has one")
  expect wrong.line.number == line and wrong.fault == :swallowed_lines
}

test "a line is wrong just if a cell has a line break and as many commas as the header" {
  (commas, line_break) = (each(0..=5), each("", "\n", "\r\n", "\r"))
  note = ",".repeat(commas)
  var table = tables.pots()
  table.rows[0].push("notes, if any")
  table.rows[2].append(each([], ["a note, and then a cell with no heading"]))
  table.rows[2].push(each(line_break + note, note + line_break, "a{note}{line_break}b"))
  expect faults(tables.pots_study(), table).map(it => it.0)
    == if commas >= 3 and line_break != "" { [3] } else { List<Int>() }
}

test "a time is missing without its event, which is 0 or 1" {
  study = simple(:time_to_event, [4], 0)
  var table = filled(study, "5 6 - 8")
  table.fill("event", "1 - 1 0")
  expect checked(study, table) == accepted(study, [:number(5.0), :missing, :missing, :number(8.0)])
  table.fill("event", "2 1 no")
  expect faults(study, table) == [(2, :bad_value(3)), (4, :bad_value(3))]
}

test "a tray has one age, and a row without it is missing" {
  study = Answers {
    ..simple(:amount, [3, 6], 0),
    treatments: [Treatment { name: "age", origin: :number, level: 0 }],
  }

  var table = filled(study, numbers_up_to(6))
  table.fill("age", "30 30.0 - 31 - -")
  expect checked(study, table)
    == accepted(study, [:number(1.0), :number(2.0), :missing, :number(4.0), :missing, :missing])
  table.fill("age", "30 31 old 31 32 32")
  expect faults(study, table) == [(3, :disagrees(2, 2)), (4, :bad_value(2))]
}

test "an order may be empty, or else puts each person's turns in different places" {
  study = Example.coffee.answers()
  var table = tables.coffee()
  table.fill("order", "1 2 1 - 1 2 1 2 1 2 1 2  2 1 - 1 2 1 2 1 2 1 2 1")
  expect checked(study, table) == checked(study, tables.coffee())
  table.fill("order", "0 3 1.5 1")
  expect faults(study, table)
    == [(2, :bad_value(1)), (3, :bad_value(1)), (4, :bad_value(1)), (17, :shared_order(5))]
}

test "all the rows of one turn have the same order" {
  var study = simple(:amount, [2, 4], 0)
  study.repeats = Repeats { kind: :in_turn, level: 0, scope: :one_time }
  var table = filled(study, numbers_up_to(8))
  table.fill("order", "1 1 2 2 2 2 1 1")
  expect faults(study, table).is_empty()
  table.fill("order", "1 2")
  expect faults(study, table) == [(3, :disagrees(1, 2))]
}

test "a name that could run as a formula fits with the download's mark, or without it" {
  var study = simple(:amount, [6], 0)
  study.treatments[0].groups = ["+N", "=1+1", "'+N", "a, -b", "'tis", "\"x\""]
  var table = filled(study, numbers_up_to(6))
  expect table.rows[1][1] == "'+N" and faults(study, table).is_empty()
  table.fill("heat", "+N =1+1")
  expect faults(study, table).is_empty()
}

test "in any study, each value reaches its own row, in whatever order the lines come" {
  seed = each(0..seeds)
  study = Answers { ..fieldwork(seed).answers, scale: :amount }
  design = reconstruct(study)
  var dice = random.new(seed), table = filled(study, ""), lines = List<List<Text>>()
  var expected = List<Value>()
  columns = data_sheet.columns(design)
  for row, edit cells in table.rows[1..] {
    var value = Value.number(F64(row))
    for at, column in columns {
      if column.instruction is none or column.source == :order { continue }
      cells[at] = if column.source == :outcome { "{row}" } else { "40" }
      if dice.below(10) == 0 { (cells[at], value) = ("", :missing) }
    }

    if dice.below(10) == 0 { value = :missing } else { lines.push(cells) }
    expected.push(value)
  }

  dice.shuffle(edit lines)
  lines.insert(0, table.rows[0])
  expect checked(study, Table { rows: lines }) == accepted(study, expected)
}

test "a tray has one group, and a line that fits no row has no say in it" {
  var table = tables.leaves()
  table.set(2, "tray", "3")
  table.set(15, "temperature", "warm")
  table.set(41, "temperature", "")
  expect faults(Example.leaves.answers(), table)
    == [(2, :no_such_row), (15, :second_group(3, 12)), (41, :no_such_group(3))]
}

test "a second line for a thing is wrong, even with another group" {
  var table = tables.pots()
  table.set(6, "pot", "1")
  expect faults(tables.pots_study(), table) == [(6, :repeated_row(2))]
}

test "a turn is known by its treatment, while a trait beside it may be typed over" {
  var study = simple(:amount, [4], 0)
  study.repeats = Repeats { kind: :in_turn }
  study.treatments.push(Treatment { name: "sex", origin: :observed, groups: ["f", "m"] })
  var table = filled(study, numbers_up_to(8))
  expect table.rows[0] == ["tray", "order", "sex", "heat", "outcome"]
  table.fill("sex", "m f m f  m f m f")
  expect faults(study, table).is_empty()
  table.set(2, "heat", "group 2")
  table.set(3, "heat", "Group 1")
  table.set(9, "sex", "m")
  expect faults(study, table)
    == [(3, :no_such_row), (6, :repeated_row(2)), (9, :second_group(2, 5))]
}

// The things that the table has under each parent and combination of groups.
fn things_by_place(table: Table, sorting: Sorting) -> Map<List<Text>, Set<Text>> {
  var things = Map<List<Text>, Set<Text>>()
  for row in table.rows[1..] {
    place = picked(row, sorting.parent) + picked(row, sorting.groups)
    things.get_or_insert(place, Set()).add(row[sorting.thing])
  }

  things
}

// Goes by the text of the two tables alone.
fn verdict_on(design: Design, blank: Table, table: Table) -> Str {
  var verdict: Str = "accepted"
  for sorting in blank.sortings(design) {
    (room, found) = (things_by_place(blank, sorting), things_by_place(table, sorting))
    things = Set.of(table.rows[1..].map(row => row[sorting.thing]))
    if found.values().sum(it => it.size) > things.size { return "refused" }
    if found.any((place, it) => it.size > (room.get(place)?.size else 0)) { verdict = "crowded" }
  }

  verdict
}

// Gives one line, or all the lines of its thing, one of another line's groups.
fn Table.slip(edit self, edit dice: random.Rng, sorting: Sorting) {
  (line, column) = (1 + dice.below(@rows.size - 1), sorting.groups[dice.below(sorting.groups.size)])
  thing = copy @rows[line][sorting.thing]
  group = copy @rows[1 + dice.below(@rows.size - 1)][column]
  is_throughout = dice.below(2) == 0
  for at, edit row in @rows {
    if at == line or (is_throughout and row[sorting.thing] == thing) { row[column] = group }
  }
}

test "in any study, her groups are taken just if they fit, and each row gets its own line's" {
  set_time_limit(120s)
  var verdicts = Set<Text>()
  for seed in 0..seeds {
    study = Answers { ..fieldwork(seed).answers, scale: :amount }
    design = reconstruct(study)
    blank = filled(study, numbers_up_to(design.nesting.measurements()))
    var dice = random.new(seed), table = copy blank
    table.draw_lots(edit dice, design)
    for sorting in blank.sortings(design) {
      if dice.below(2) == 0 { table.slip(edit dice, sorting) }
    }

    dice.shuffle(edit table.rows[1..])
    if dice.below(2) == 0 { table.rows.truncate(1 + dice.below(table.rows.size)) }
    verdict = verdict_on(design, blank, table)
    verdicts.add(verdict)
    match checked(study, table) {
      :accepted(found) => {
        expect verdict == "accepted"
        hers = csv.rows(data_sheet.to_csv(found.design), ',')
        for line in table.rows[1..] {
          row = line[line.size - 1].to_int() else panic("its outcome is its row's number")
          expect hers[row][..line.size - 1] == line[..line.size - 1]
        }
      }
      :refused(_) => expect verdict == "refused"
      :crowded(_) => expect verdict == "crowded"
      :unreadable(_) => panic("it has its columns")
    }
  }

  expect verdicts.size == 3
}

test "orders and ages are accepted just if every two lines agree, in whatever order they come" {
  var dice = random.new(each(0..400)), study = simple(:amount, [2, 4], 0)
  study.repeats = Repeats { kind: :in_turn, level: 0, scope: :one_time }
  study.treatments.push(Treatment { name: "age", origin: :number, level: 0 })
  var table = filled(study, numbers_up_to(8))
  expect table.rows[0] == ["tray", "order", "plant", "age", "heat", "outcome"]
  for edit row in table.rows[1..] {
    for at in [1, 3] { row[at] = ["", "", "", "1", "2"][dice.below(5)] }
  }

  do_all_agree = table.rows[1..].all(one => table.rows[1..].all(other => do_agree(one, other)))
  dice.shuffle(edit table.rows[1..])
  expect faults(study, table).is_empty() == do_all_agree
}

fn do_agree(one: [Text], other: [Text]) -> Bool {
  if one[0] != other[0] { return true }
  is_age_alike = one[3] == "" or other[3] == "" or one[3] == other[3]
  is_age_alike and (one[1] == "" or other[1] == "" or (one[1] == other[1]) == (one[4] == other[4]))
}
