// Checks a filled-in table against the study's blank one, puts its values in that order, and takes
// each thing's groups from it.
import csv
import ../outputs/data_sheet { Column, Source }
import ../rules/design { Design, Scale }
import ../rules/nesting { holder }
import ./grouping { Crowd, Named, Thing, follows, is_regrouped, regroup }
import ./lines { Line, Unreadable, read_lines }

part proofs/checking

pub type Value = missing | category | number(F64)

// A `column` is a position in the blank table, and `earlier` is the number of another line.
pub type Fault =
  | swallowed_lines
  | no_such_row
  | repeated_row(earlier: Int)
  | split_number
  | bad_value(column: Size)
  | no_such_group(column: Size)
  | second_group(column: Size, earlier: Int)
  | disagrees(column: Size, earlier: Int)
  | shared_order(earlier: Int)

pub data WrongLine { line: Line, fault: Fault }

// An accepted table has a value for each row of the blank one. `design` is the study's, but with
// each thing in the groups that the table gave it.
pub data Filled { design: Design, values: List<Value> }

pub type Checked =
  | accepted(Filled)
  | refused(List<WrongLine>)
  | crowded(List<Crowd>)
  | unreadable(Unreadable)

pub fn check_table(design: Design, text: Str) -> Checked {
  found = read_lines(text, data_sheet.columns(design)) catch why { return :unreadable(why) }
  check_lines(design, found)
}

// Whether the line's things, time and turn are those of this row of the blank table.
spec fn is_for(design: Design, columns: [Column], line: Line, row: Size) -> Bool {
  labels(design, columns, line) == blank_labels(design, columns, row)
}

spec fn are_apart(design: Design, columns: [Column], lines: [Line]) -> Bool {
  every later in 0..lines.size {
    every earlier in 0..later {
      labels(design, columns, lines[earlier]) != labels(design, columns, lines[later])
    }
  }
}

// Whether this row's things are in the groups that the line names.
spec fn has_groups_of(hers: Design, columns: [Column], line: Line, row: Size) -> Bool {
  tiers = hers.nesting.tiers
  every index, factor in hers.factors {
    if factor.is_had_once() {
      factor.assignment.get(holder(tiers, tiers.size - 1, row, factor.tier)) is some(group)
        and factor.groups.get(group) == label(line, column_of(columns, index))
    }
  }
}

// Whether there's nothing wrong with the line by itself.
spec fn is_sound(design: Design, columns: [Column], line: Line) -> Bool {
  line.doubt is none and fault_in_cells(design, columns, line) is none
}

// Each line is sound, and gives its value and its groups to a row of its own. The other rows are
// missing. None of this depends on where in the table a line is.
spec fn fit(design: Design, columns: [Column], lines: [Line], filled: Filled) -> Bool {
  values = filled.values
  values.size == design.nesting.measurements()
    and (every line in lines {
      is_sound(design, columns, line) and any row in 0..values.size {
        is_for(design, columns, line, row)
          and identical(values[row], value_of(design, columns, line))
          and has_groups_of(filled.design, columns, line, row)
      }
    })
    and are_apart(design, columns, lines)
    and every row, value in values {
      value is :missing or any line in lines { is_for(design, columns, line, row) }
    }
}

fn check_lines(design: Design, lines: [Line]) -> Checked {
  claim if result is :accepted(filled) { fit(design, data_sheet.columns(design), lines, filled) }

  claim if result is :accepted(filled) { is_regrouped(design, filled.design) }

  columns = data_sheet.columns(design)
  rows = rows_by_labels(design, columns)
  var values = List.filled(design.nesting.measurements(), Value.missing)
  var earlier = Earlier {}, wrong = List<WrongLine>()
  for at, line in lines {
    invariant if wrong.is_empty() {
      every done in lines[..at] {
        is_sound(design, columns, done)
          and rows.get(labels(design, columns, done)) is some(own)
          and earlier.line_for.has(own)
          and identical(values[own], value_of(design, columns, done))
          and are_named(earlier.named, design, columns, done, own)
      }
    }

    invariant if wrong.is_empty() { are_apart(design, columns, lines[..at]) }
    invariant every other, value in values {
      value is :missing or any done in lines[..at] { is_for(design, columns, done, other) }
    }

    row = rows.get(labels(design, columns, line))
    if first_fault(edit earlier, design, columns, line, row) is some(fault) {
      wrong.push(WrongLine { line, fault })
    }

    // Even a wrong line takes its row, so a second line for that row is wrong too.
    if row is some(own) and not earlier.line_for.has(own) {
      earlier.line_for[own] = line.number
      values[own] = value_of(design, columns, line)
    }
  }

  if not wrong.is_empty() { return :refused(wrong) }
  match regroup(design, earlier.named) {
    :regrouped(hers) => {
      prove every line in lines {
        rows.get(labels(design, columns, line)) is some(own)
          and has_groups_of(hers, columns, line, own)
      } by {
        if rows.get(labels(design, columns, line)) is some(own) {
          names_are_taken(earlier.named, design, hers, columns, line, own)
        }
      }

      :accepted(Filled { design: hers, values })
    }
    :crowded(crowds) => :crowded(crowds)
  }
}

// What a line has to agree with. `line_for` has the number of the line that took each row.
type Earlier {
  line_for: Map<Size, Int> = Map(),
  stated: Stated = Stated {},
  named: Map<Thing, Named> = Map(),
}

// A line is told of just one fault, which is the first of these. `row` is the blank table's row
// that its labels match. Its numbers and its groups are noted only if it gets as far as them.
fn first_fault(
  edit earlier: Earlier,
  design: Design,
  columns: [Column],
  line: Line,
  row: Size?,
) -> Fault? {
  // A quote may have run through the labels, so it comes before them.
  if line.doubt == :swallowed_lines { return :swallowed_lines }
  own = row else return :no_such_row
  if earlier.line_for.get(own) is some(first) { return :repeated_row(first) }
  if line.doubt == :split_number { return :split_number }
  fault_in_cells(design, columns, line)
    else earlier.stated.add(design, columns, line, own)
    else name_groups(edit earlier.named, design, columns, line, own)
}

fn rows_by_labels(design: Design, columns: [Column]) -> Map<List<Text>, Size> {
  claim every key, row in result {
    row < design.nesting.measurements() and key == blank_labels(design, columns, row)
  }

  var rows = Map<List<Text>, Size>()
  for row in 0..design.nesting.measurements() { rows[blank_labels(design, columns, row)] = row }
  rows
}

// The cells that the blank table's row is known by.
fn blank_labels(design: Design, columns: [Column], row: Size) -> List<Text> {
  columns.map(column => {
    if data_sheet.identifies(design, column) {
      data_sheet.cell(design, row, column.source)
    } else {
      ""
    }
  })
}

fn labels(design: Design, columns: [Column], line: Line) -> List<Text> {
  List.filled_by(columns.size, at => {
    if data_sheet.identifies(design, columns[at]) { label(line, at) } else { "" }
  })
}

// The download puts a ' before a name such as +N, which some spreadsheets keep and others drop.
fn label(line: Line, at: Size) -> Text { csv.unescape_formula(line.cells[at]) }

fn column_of(columns: [Column], factor: Size) -> Size {
  columns.find_where(column => column.source == :factor(factor)) else panic("it has a column")
}

// Notes the groups that a sound line gives its things, unless an earlier line gave one others.
fn name_groups(
  edit named: Map<Thing, Named>,
  design: Design,
  columns: [Column],
  line: Line,
  row: Size,
) -> Fault? {
  claim if result is none { are_named(named, design, columns, line, row) }
  claim every thing, given in old named { named.get(thing) == given }

  for index, factor in design.factors {
    if not factor.is_had_once() { continue }
    unit = design.nesting.unit_of(row, factor.tier)
    groups = groups_in(design, columns, line, factor.tier)
    first =
      named.get_or_insert(Thing { tier: factor.tier, unit }, Named { groups, line: line.number })
    if first.groups[index] != groups[index] {
      return :second_group(column_of(columns, index), first.line)
    }
  }

  none
}

fn groups_in(design: Design, columns: [Column], line: Line, tier: Size) -> List<Size> {
  List.filled_by(design.factors.size, index => {
    if not design.factors[index].sorts(tier) { return 0 }
    design.factors[index].groups.find(label(line, column_of(columns, index)))
      else panic("a sound line has the study's groups")
  })
}

fn value_of(design: Design, columns: [Column], line: Line) -> Value {
  var value = Value.missing
  for at, column in columns {
    if column.instruction is none or column.source == :order { continue }
    if line.cells[at].is_empty() { return :missing }
    if column.source != :outcome { continue }
    if design.outcome.scale == :category {
      value = :category
    } else if line.cells[at].to_float() is some(number) {
      value = :number(number)
    }
  }

  value
}

// Gives the first wrong cell, in the blank table's order.
fn fault_in_cells(design: Design, columns: [Column], line: Line) -> Fault? {
  for at, column in columns {
    if not is_as_asked(design, column.source, line.cells[at]) { return :bad_value(at) }
    index = data_sheet.changeable_factor(design, column.source) else continue
    if not design.factors[index].groups.has(label(line, at)) { return :no_such_group(at) }
  }

  none
}

fn is_as_asked(design: Design, source: Source, cell: Str) -> Bool {
  if cell.is_empty() or data_sheet.holds_labels(design, source) { return true }
  number = cell.to_float() else return false
  match source {
    :outcome => is_on_scale(design.outcome.scale, number)
    :event => is_on_scale(:yes_no, number)
    :order => number == number.floor() and 1.0 <= number <= F64(turn_count(design))
    :tier(_) | :factor(_) => true
  }
}

fn is_on_scale(scale: Scale, number: F64) -> Bool {
  match scale {
    :count => number >= 0.0 and number == number.floor()
    :yes_no => number == 0.0 or number == 1.0
    :time_to_event => number >= 0.0
    :amount | :rating | :category => true
  }
}

pub fn turn_tier(design: Design) -> Size {
  design.nesting.tiers.find_where(tier => tier.kind == :turns)
    else panic("only a study with turns has an order")
}

pub fn turn_count(design: Design) -> Size {
  tier = turn_tier(design)
  design.nesting.size_of(tier) / design.nesting.parent_count(tier)
}

// The number that a unit has under a column, and the first line to give it.
data UnitColumn { unit: Size, column: Size }
data GivenNumber { number: F64, line: Int }

// The turn that a person took at one place in the order, and the first line to put it there.
data PlaceInOrder { person: Size, order_bits: u64 }
data GivenTurn { turn: Size, line: Int }

// The numbers that the lines so far have given to whole units.
type Stated {
  numbers: Map<UnitColumn, GivenNumber> = Map(),
  turns: Map<PlaceInOrder, GivenTurn> = Map(),
}

fn Stated.add(edit self, design: Design, columns: [Column], line: Line, row: Size) -> Fault? {
  nesting = design.nesting
  for at, column in columns {
    tier = shared_within(design, column.source) else continue
    number = line.cells[at].to_float() else continue
    unit = nesting.unit_of(row, tier)
    given = GivenNumber { number, line: line.number }
    first = @numbers.get_or_insert(UnitColumn { unit, column: at }, given)
    if first.number != number { return :disagrees(at, first.line) }
    if column.source == :order {
      place = PlaceInOrder { person: nesting.tiers[tier].parents[unit], order_bits: number.bits() }
      taken = @turns.get_or_insert(place, GivenTurn { turn: unit, line: line.number })
      if taken.turn != unit { return :shared_order(taken.line) }
    }
  }

  none
}

// The tier whose units each have one number under this column, if there's such a tier.
pub fn shared_within(design: Design, source: Source) -> Size? {
  match source {
    :order => turn_tier(design)
    :factor(index) if not design.factors[index].has_groups() => design.factors[index].tier
    else => none
  }
}
