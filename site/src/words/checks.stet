// Says what the checks of a filled-in table found.
import ../filled/checking { Checked, Value, WrongLine }
import ../filled/coverage { missing_count }
import ../filled/lines { Unreadable }
import ../outputs/data_sheet { Column }
import ../rules/design { Design }
import ../rules/nouns { listed, paragraph }

const explained_lines = 10

// `checked` is none if the file isn't text.
pub fn headline(name: Str, checked: Checked?) -> Text {
  match checked {
    some(:accepted(_)) => "The page has accepted {name}"
    some(_) => "The page can’t accept {name}"
    none => "The page can’t read {name}"
  }
}

pub fn summary(checked: Checked) -> Text {
  match checked {
    :accepted(values) => missing(values)
    :unreadable(why) => unreadable(why)
    :refused(wrong) => {
      shown = if wrong.size > explained_lines { " Here are the first ten." } else { "" }
      "It has {wrong.size.with_noun("wrong line", "wrong lines")}.{shown} The header is line 1."
    }
  }
}

pub fn missing(values: [Value]) -> Text {
  count = missing_count(values)
  whole = "of the {values.size.with_noun("measurement", "measurements")}"
  if count == 0 { return "None {whole} is missing." }
  "{count.with_commas()} {whole} {if count == 1 { "is" } else { "are" }} missing."
}

fn unreadable(why: Unreadable) -> Text {
  match why {
    :syntax(line, kind) => "Line {line} can’t be split into cells: {kind.message()}."
    :columns(lacking, repeated) => {
      var sentences = repeated.map(name => "It has more than one column named “{name}”.")
      if not lacking.is_empty() {
        sentences.push(
          "It lacks the {if lacking.size == 1 { "column" } else { "columns" }} {listed(lacking.map(quoted))}. Its first line has to have the blank table’s names, with commas or tabs between them."
        )
      }

      paragraph(sentences)
    }
  }
}

pub fn first_explanations(design: Design, wrong: [WrongLine]) -> List<Text> {
  wrong[..min(wrong.size, explained_lines)].map(
    it => "Line {it.line.number}: {explain(design, it)}"
  )
}

fn explain(design: Design, wrong: WrongLine) -> Text {
  (columns, cells) = (data_sheet.columns(design), wrong.line.cells[..])
  match wrong.fault {
    :no_such_row => "No row of the blank table has {labels(columns, cells)}."
    :repeated_row(earlier) => "Line {earlier} was already for {labels(columns, cells)}."
    :split_number => "It has more cells than the header, so a comma may have split a number. Write 12.5 and 1200, and not 12,5 and 1,200."
    :bad_value(at) => {
      limit = if columns[at].source == :order {
        ", up to {checking.turn_count(design)}"
      } else {
        ""
      }

      "It has {quoted(cells[at])} under {columns[at].name}. Write {instruction(columns[at])}{limit}."
    }
    :disagrees(at, earlier) => {
      tier =
        checking.shared_within(design, columns[at].source) else panic("a unit's rows disagreed")
      "It has {quoted(cells[at])} under {columns[at].name}, but line {earlier} has another number for the same {design.nesting.noun(tier).one}."
    }
    :shared_order(earlier) => "It has the same order as line {earlier}, which is another turn of the same {design.nesting.noun(checking.turn_tier(design) - 1).one}."
  }
}

fn instruction(column: Column) -> Text {
  column.instruction else panic("only a column that's left to fill in has values")
}

// Gives, for example, "pot “5” and line “1.1”".
fn labels(columns: [Column], cells: [Text]) -> Text {
  var found = List<Text>()
  for at, column in columns {
    if column.instruction is none { found.push("{column.name} {quoted(cells[at])}") }
  }

  listed(found)
}

// A cell may be of any length, so a long one is cut short.
fn quoted(cell: Str) -> Text {
  start = cell.first_bytes(200)
  if start.size < cell.size { "“{start}…”" } else { "“{cell}”" }
}
