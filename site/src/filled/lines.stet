// Splits a filled-in table into lines, and picks the study's columns out of each.
import csv
import unicode
import ../outputs/data_sheet { Column }

// Why a line may not have been split as she meant. Either one of its cells may be the next lines,
// between two ditto marks, or it has too many cells, and a comma in a number may be why.
pub type Doubt = swallowed_lines | split_number

// `cells` has one for each of the study's columns, in the blank table's order.
pub data Line { number: Int, cells: List<Text>, doubt: Doubt? }

pub type Unreadable =
  | columns(lacking: List<Text>, repeated: List<Text>)
  | syntax(line: Int, kind: csv.ErrorKind)

// `enclosed` is the most separators in any one of its cells that has a line break.
type Row { cells: List<Text>, enclosed: Size }

// A table as it was typed. `rows` starts at the header, and keeps the empty ones after it, which
// count in the numbering. `error` is why the row after the last one couldn't be read.
type Sheet { separator: csv.Separator, rows: List<Row> = [], error: csv.ErrorKind? = none }

pub fn read_lines(text: Str, columns: [Column]) -> List<Line> {
  names = columns.map(column => column.name)
  sheet = sheet_for(text.strip_prefix("\u{feff}") else text, names)
  if sheet.error is some(kind) { fail Unreadable.syntax(sheet.rows.size + 1, kind) }

  lacking = names.filter(name => sheet.times_named(name) == 0)
  repeated = names.filter(name => sheet.times_named(name) > 1)
  if not lacking.is_empty() or not repeated.is_empty() {
    fail Unreadable.columns(lacking, repeated)
  }

  header = sheet.rows[0].cells
  places = names.filter_map(name => header.find(name))
  to_fill = columns.filter(it => it.instruction is not none).filter_map(it => header.find(it.name))
  var lines = List<Line>()
  for at, row in sheet.rows {
    cells: List<Text> =
      places.map(place => if place < row.cells.size { row.cells[place] } else { "" })
    doubt = sheet.doubt_about(row, to_fill)

    // The header, or a line with nothing but a note, matters only for the lines that it may hide.
    if (at == 0 or are_empty(cells)) and doubt != :swallowed_lines { continue }
    lines.push(Line { number: at + 1, cells, doubt })
  }

  lines
}

// `to_fill` has the places of the columns that she fills in. Tabs leave no doubt, since no number
// has one, and `sheet_for` turns off any quotes that may have swallowed one.
fn Sheet.doubt_about(self, row: Row, to_fill: [Int]) -> Doubt? {
  if @separator != ',' { return none }
  if @may_have_swallowed(row) { return :swallowed_lines }
  is_split = row.cells.size > @width()
    and to_fill.any(place => row.cells[place..place + 2].all(cell => cell.to_float() is not none))
  if is_split { :split_number } else { none }
}

fn Sheet.may_have_swallowed(self, row: Row) -> Bool { row.enclosed >= @separators_to_doubt() }

// How many separators, in a cell with a line break, suggest that it's really several lines. A real
// note often has a few commas, so it takes a whole line's. It seldom has even one tab.
fn Sheet.separators_to_doubt(self) -> Int {
  if @separator == ',' { @width() - 1 } else { 1 }
}

fn Sheet.width(self) -> Size { @rows[0].cells.size }

fn are_empty(cells: [Text]) -> Bool { cells.all(cell => cell.is_empty()) }

fn Sheet.times_named(self, name: Str) -> Size {
  header = @rows.first() else return 0
  header.cells.count(heading => heading == name)
}

fn Sheet.found(self, names: [Text]) -> Size { names.count(name => @times_named(name) > 0) }

// Splits at commas or at tabs, whichever finds more of the columns.
fn sheet_for(text: Str, names: [Text]) -> Sheet {
  by_commas = split(text, ',', :allow_stray)
  if by_commas.found(names) == names.size { return by_commas }

  // A spreadsheet copies a note's ditto mark as it is, which would seem to quote the next lines.
  var by_tabs = split(text, '\t', :allow_stray)
  has_swallowed_lines = by_tabs.rows.any(row => by_tabs.may_have_swallowed(row))
  if has_swallowed_lines or by_tabs.error is not none { by_tabs = split(text, '\t', :off) }
  if by_tabs.found(names) > by_commas.found(names) { by_tabs } else { by_commas }
}

fn split(text: Str, separator: csv.Separator, quotes: csv.QuoteMode) -> Sheet {
  strict = csv.repair(text, separator, csv.Leniency { quotes, trim_around_quotes: true })
  var reader = csv.reader_with_blank_lines(strict, separator), sheet = Sheet { separator }
  loop {
    has_row = reader.next() catch error { return Sheet { ..sheet, error: error.kind } }
    if not has_row { return sheet }
    cells = reader.row.map(cell => Text(unicode.trim(cell)))
    if sheet.rows.is_empty() and are_empty(cells) { continue }
    sheet.rows.push(Row { cells, enclosed: most_enclosed(reader.row, separator) })
  }
}

// This needs the cells as they were typed, since trimming may take off the only line break.
fn most_enclosed(cells: [Text], separator: csv.Separator) -> Size {
  var most: Size = 0
  for cell in cells {
    if cell.has('\n') or cell.has('\r') {
      most = max(most, cell.bytes.count(it => it == separator))
    }
  }

  most
}
