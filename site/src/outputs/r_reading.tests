// R isn't run, so this follows its manual to work out what a script makes of a filled-in table.
import csv
import unicode
import ../filled/tables { Table }
import ../rules/answers { Answers, Repeats }
import ../rules/examples { Example }
import ../rules/fieldwork { fieldwork, seeds }
import ../rules/studies { simple }
import ./formula
import ./script_helpers { between, script_for, script_if_advised }

type Vector = numbers(List<F64>) | factor(cells: List<Text>, levels: List<Text>)

// How every script has to begin, apart from its comments and its two lists. `as_label` and
// `read_table` say what these lines do, so change them together.
const opening = """
  typed <- read.csv("study.csv", fileEncoding = "UTF-8-BOM", na.strings = "", colClasses = "character",
                    strip.white = TRUE, check.names = FALSE)
  trim <- function(x) trimws(x, whitespace = "[\\\\h\\\\v\\ufeff]")
  names(typed) <- trim(names(typed))
  typed[] <- lapply(typed, function(x) replace(trim(x), trim(x) %in% "", NA))
  labels <- c(LABELS)
  numbers <- c(NUMBERS)
  as_label <- function(x) factor(x, levels = unique(x[order(suppressWarnings(as.numeric(x)), x)]))
  as_number <- function(x) \{
    x <- type.convert(x, as.is = TRUE)
    if (is.character(x)) stop("Write only numbers under: ", toString(numbers))
    as.numeric(x)
  }
  study <- data.frame(c(lapply(typed[labels], as_label), lapply(typed[numbers], as_number)))
  study <- study[!is.na(study$OUTCOME), ]
  """

// A script may have this line too, which does what `csv.unescape_formula` does to '+N or '=1.
const unmarks = `typed$COLUMN <- gsub("(^|[,;])'(?='*[-+=@])", "\\1", typed$COLUMN, perl = TRUE)`

fn distinct(cells: [Text]) -> List<Text> { Map.of(cells, cell => (cell, true)).keys() }

fn as_label(cells: List<Text>) -> Vector {
  names = distinct(cells).sorted()
  var numerals = names.filter_map(name => (try name.to_float(), name))
  numerals.sort_with((first, second) => first.0 < second.0)
  :factor(cells, numerals.map(it => it.1) + names.filter(name => name.to_float() is none))
}

// The columns as the method gets them, once `written` has gone round the download's empty cells.
fn read_in_r(answers: Answers, written: [Text]) -> Map<Text, Vector> {
  var table = tables.filled(answers, "")
  for row, edit cells in table.rows[1..] {
    for edit cell in cells {
      if cell.is_empty() { cell = written[row % written.size] }
    }
  }

  read_table(answers, table)
}

fn read_table(answers: Answers, table: Table) -> Map<Text, Vector> {
  script = script_for(answers)
  lines = script.code()
  code = lines.filter(it => not it.starts_with("typed$")).join("\n")
  labels = between(code, "labels <- c(", ")")[0]
  numbers = between(code, "numbers <- c(", ")")[0]
  start = opening
    .replace("LABELS", labels)
    .replace("NUMBERS", numbers)
    .replace("OUTCOME", formula.column(script.design, :outcome))
  expect code.starts_with("{start}\n")

  sheet = table.rows.map(row => row.map(cell => Text(unicode.trim(cell))))
  expect "{labels} {numbers}".words().list().size == sheet[0].size
  var study = Map<Text, Vector>()
  for place, name in sheet[0] {
    is_unmarked = lines.has(unmarks.replace("COLUMN", name))
    cells =
      sheet[1..].map(row => if is_unmarked { csv.unescape_formula(row[place]) } else { row[place] })
    study[name] = if labels.contains("\"{name}\"") {
      as_label(cells)
    } else {
      expect numbers.contains("\"{name}\"")
      :numbers(cells.map(cell => cell.to_float() else panic("the script would stop")))
    }
  }

  study
}

fn levels_of(column: Vector) -> List<Text>? {
  :factor(_, levels) = column else return none
  levels
}

// Names that R or the table's writer might take for each other, or for something else.
const lookalikes: List<Text> = [
  "1", "01", "1.0", "1.", "+1", "1e0", "1.1", "1.10", "10", "1e1", "0", "-0", ".5", "0.50",
  "12345678901234567", "12345678901234568", "T", "TRUE", "NA", "=1", "'=1", "a, \"b\"", "a\\",
]

test "groups with different names are different groups in R, with their own rows" {
  names: List<Text> = [lookalikes[each(0..lookalikes.size)], lookalikes[each(0..lookalikes.size)]]
  if names[0] == names[1] { return }
  var answers = simple(:amount, [4], 0)
  answers.treatments[0].groups = names
  :factor(cells, levels) = read_in_r(answers, ["1"])["heat"] else panic("it's a factor")
  expect levels.size == 2
  expect cells == [names[0], names[0], names[1], names[1]]
}

test "categories with different names are different categories in R" {
  names: List<Text> = [lookalikes[each(0..lookalikes.size)], lookalikes[each(0..lookalikes.size)]]
  study = read_in_r(simple(:category, [4], 0), names)
  expect levels_of(study["outcome"])?.size == distinct(names).size
}

test "spaces around a cell make no other group, thing or column" {
  study = Example.field.answers()
  plain = tables.split_plot()
  var table = copy plain
  table.set(8, "watering", each("dry ", " dry", "dry\u{a0}"))
  table.set(3, "strip", " 1")
  table.set(1, "variety", " variety ")
  expect read_table(study, table) == read_table(study, plain)
  expect levels_of(read_table(study, table)["watering"])?.join(" ") == "dry irrigated"
}

test "a group that's typed without the download's mark is the same group" {
  var study = simple(:amount, [4], 0)
  study.treatments[0].groups = ["+N", "-N"]
  var table = tables.filled(study, "1 2 3 4")
  table.fill("heat", "'+N -N +N '-N")
  expect read_table(study, table)["heat"] == :factor(["+N", "-N", "+N", "-N"], ["+N", "-N"])
}

test "weeks and doses come in the order of their numbers" {
  var answers = simple(:amount, [6], 0)
  answers.repeats = Repeats { kind: :over_time, times: "12", occasions: "weeks" }
  answers.treatments[0].groups = each("0 5 10", "10 0 5").words().list().map(it => Text(it))
  study = read_in_r(answers, ["1"])
  expect levels_of(study["week"])?.join(" ") == "1 2 3 4 5 6 7 8 9 10 11 12"
  expect levels_of(study["heat"])?.join(" ") == "0 5 10"
}

// This goes by the answers, and not by the table's own account of its columns.
fn is_number(answers: Answers, heading: Str) -> Bool {
  heading is "order" | "event"
    or (heading == "outcome" and answers.scale != :category)
    or answers.treatments.any(it => it.name == heading and it.origin == :number)
}

test "in any study, labels are factors in R, and numbers stay numbers" {
  answers = fieldwork(each(0..seeds)).answers
  if script_if_advised(answers) is none { return }
  for heading, column in read_in_r(answers, ["1", "0"]) {
    if is_number(answers, heading) {
      expect column is :numbers(values) and values[..2] == [1.0, 0.0]
    } else {
      expect column is :factor(_, _)
    }
  }
}
