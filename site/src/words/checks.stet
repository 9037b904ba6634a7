// Says what the checks of a filled-in table found.
import ../filled/checking { Checked, Value, WrongLine }
import ../filled/coverage { missing_count }
import ../filled/grouping { Crowd }
import ../filled/lines { Unreadable }
import ../outputs/data_sheet { Column }
import ../rules/design { Design, Factor }
import ../rules/nouns { listed, paragraph }

// The limit is the same for wrong lines and for groups that are too large.
const most_explained = 10

fn if_cut_short(problems: Size) -> Str {
  if problems > most_explained { " Here are the first ten." } else { "" }
}

// `checked` is none if the file isn't text.
pub fn headline(name: Str, checked: Checked?) -> Text {
  match checked {
    some(:accepted(_)) => "The page has accepted {name}"
    some(_) => "The page can’t accept {name}"
    none => "The page can’t read {name}"
  }
}

pub fn summary(checked: Checked) -> Text {
  match checked {
    :accepted(filled) => missing(filled.values)
    :unreadable(why) => unreadable(why)
    :refused(wrong) => "It has {wrong.size.with_noun("wrong line", "wrong lines")}.{if_cut_short(wrong.size)} The header is line 1."
    :crowded(crowds) => "It has {crowds.size.with_noun("group that’s", "groups that are")} larger than you described.{if_cut_short(crowds.size)} Check the table’s groups, or give their real sizes in question 4."
  }
}

pub fn missing(values: [Value]) -> Text {
  count = missing_count(values)
  whole = "of the {values.size.with_noun("measurement", "measurements")}"
  if count == 0 { return "None {whole} is missing." }
  "{count.with_commas()} {whole} {if count == 1 { "is" } else { "are" }} missing."
}

fn unreadable(why: Unreadable) -> Text {
  match why {
    :syntax(line, kind) => "Line {line} can’t be split into cells: {kind.message()}."
    :columns(lacking, repeated) => {
      var sentences = repeated.map(name => "It has more than one column named “{name}”.")
      if not lacking.is_empty() {
        sentences.push(
          "It lacks the {if lacking.size == 1 { "column" } else { "columns" }} {listed(lacking.map(quoted))}. Its first line has to have the blank table’s names, with commas or tabs between them."
        )
      }

      paragraph(sentences)
    }
  }
}

pub fn first_explanations(design: Design, checked: Checked) -> List<Text> {
  match checked {
    :refused(wrong) => wrong[..min(wrong.size, most_explained)].map(
      it => "Line {it.line.number}: {explain(design, it)}"
    )
    :crowded(crowds) =>
      crowds[..min(crowds.size, most_explained)].map(it => explain_crowd(design, it))
    :accepted(_) | :unreadable(_) => []
  }
}

fn explain_crowd(design: Design, crowd: Crowd) -> Text {
  var groups = List<Text>()
  for index, factor in design.factors {
    if factor.sorts(crowd.tier) {
      groups.push("{factor.name} {quoted(factor.groups[crowd.place.groups[index]])}")
    }
  }

  things = "{design.nesting.noun(crowd.tier).counted(crowd.in_table)} with {listed(groups)}"
  place = if crowd.tier == 0 {
    ""
  } else {
    " in {unit_name(design, crowd.tier - 1, crowd.place.parent)}"
  }

  "It has {things}{place}, where you described {crowd.in_study.with_commas()}."
}

// Gives "tray 2", "week 3 of tray 2" or "the “warm” turn of tray 2".
fn unit_name(design: Design, tier: Size, unit: Size) -> Text {
  nesting = design.nesting
  numbered = "{nesting.noun(tier).one} {nesting.number(tier, unit)}"
  if nesting.tiers[tier].kind == :things { return numbered }
  followed = unit_name(design, tier - 1, nesting.tiers[tier].parents[unit])
  if nesting.tiers[tier].kind != :turns { return "{numbered} of {followed}" }
  taken = design.grouped_at(tier).map(factor => quoted(factor.groups[factor.assignment[unit]]))
  "the {listed(taken)} turn of {followed}"
}

fn explain(design: Design, wrong: WrongLine) -> Text {
  (columns, cells) = (data_sheet.columns(design), wrong.line.cells[..])
  match wrong.fault {
    :swallowed_lines => "A quote may have swallowed the next lines, since one of its cells holds a line break and a whole line’s commas. Remove any \" that’s a ditto mark, or else that line break."
    :no_such_row => "No row of the blank table has {labels(design, columns, cells)}."
    :repeated_row(earlier) => "Line {earlier} was already for {labels(design, columns, cells)}."
    :split_number => "It has more cells than the header, so a comma may have split a number. Write 12.5 and 1200, and not 12,5 and 1,200."
    :bad_value(at) => {
      limit = if columns[at].source == :order {
        ", up to {checking.turn_count(design)}"
      } else {
        ""
      }

      "It has {quoted(cells[at])} under {columns[at].name}. Write {instruction(columns[at])}{limit}."
    }
    :no_such_group(at) => {
      found = if cells[at].is_empty() { "no group" } else { quoted(cells[at]) }
      "It has {found} under {columns[at].name}. Write {choices(factor_under(design, columns[at]))}."
    }
    :second_group(at, earlier) => "It has {quoted(cells[at])} under {columns[at].name}, but line {earlier} has another group for the same {design.nesting.noun(factor_under(design, columns[at]).tier).one}."
    :disagrees(at, earlier) => {
      tier =
        checking.shared_within(design, columns[at].source) else panic("a unit's rows disagreed")
      "It has {quoted(cells[at])} under {columns[at].name}, but line {earlier} has another number for the same {design.nesting.noun(tier).one}."
    }
    :shared_order(earlier) => "It has the same order as line {earlier}, which is another turn of the same {design.nesting.noun(checking.turn_tier(design) - 1).one}."
  }
}

fn instruction(column: Column) -> Text {
  column.instruction else panic("only a column that's left to fill in has values")
}

fn factor_under(design: Design, column: Column) -> read Factor {
  index = data_sheet.changeable_factor(design, column.source) else panic("it has groups")
  design.factors[index]
}

// Gives "“early”, “mid” or “late”".
fn choices(factor: Factor) -> Text {
  names = factor.groups.map(name => "“{name}”")
  "{names[..names.size - 1].join(", ")} or {names[names.size - 1]}"
}

// Gives, for example, "tray “1” and plant “5”".
fn labels(design: Design, columns: [Column], cells: [Text]) -> Text {
  var found = List<Text>()
  for at, column in columns {
    if data_sheet.identifies(design, column) { found.push("{column.name} {quoted(cells[at])}") }
  }

  listed(found)
}

// A cell may be of any length, so a long one is cut short.
fn quoted(cell: Str) -> Text {
  start = cell.first_bytes(200)
  if start.size < cell.size { "“{start}…”" } else { "“{cell}”" }
}
