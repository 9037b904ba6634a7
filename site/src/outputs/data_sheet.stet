// The blank data table, which has a row for each measurement.
import csv
import unicode
import ../rules/design { Design, Scale }

pub type Source = tier(Size) | factor(Size) | order | outcome | event

// `instruction` says what to write in the column, and is none if it comes filled in.
pub data Column { name: Text, source: Source, instruction: Text? = none }

pub spec fn have_different_names(found: [Column]) -> Bool {
  every later in 0..found.size {
    every earlier in 0..later { found[earlier].name != found[later].name }
  }
}

pub fn columns(design: Design) -> List<Column> {
  // So a name in the R script can only mean one of them.
  claim have_different_names(result)

  var found = List<Column>()
  for index, tier in design.nesting.tiers {
    // A turn is known by its treatment, and the page can't know what order those came in.
    found.push(
      if tier.kind == :turns {
        Column {
          name: "order",
          source: :order,
          instruction: "1 if this turn came first, 2 if second, and so on",
        }
      } else {
        Column { name: tier.noun.one, source: :tier(index) }
      }
    )
  }

  for index, factor in design.factors {
    if factor.kind == :time { continue }
    instruction: Text? = if factor.has_groups() {
      none
    } else {
      "a number, the same in every row of one {design.nesting.noun(factor.tier).one}"
    }

    found.push(Column { name: factor.name, source: :factor(index), instruction })
  }

  scale = design.outcome.scale
  found.push(Column {
    name: design.outcome.name,
    source: :outcome,
    instruction: outcome_instruction(scale),
  })

  if scale == :time_to_event {
    found.push(Column {
      name: "event",
      source: :event,
      instruction: "1 if the event came, and 0 if it hadn’t yet",
    })
  }

  with_safe_names(found)
}

// Whether a column's values only name things, even if they look like numbers. The others hold
// numbers.
pub fn holds_labels(design: Design, source: Source) -> Bool {
  match source {
    :tier(_) => true
    :factor(index) => design.factors[index].has_groups()
    :outcome => design.outcome.scale == :category
    :order | :event => false
  }
}

// The factor under a column whose groups may be typed over. Times and turns are known by theirs.
pub fn changeable_factor(design: Design, source: Source) -> Size? {
  :factor(index) = source else return none
  if design.factors[index].is_had_once() { index } else { none }
}

// Whether a column helps to say which row a line is for.
pub fn identifies(design: Design, column: Column) -> Bool {
  column.instruction is none and changeable_factor(design, column.source) is none
}

table outcome_instruction(scale: Scale) -> Str {
  :amount        => "a number, without its unit"
  :count         => "a whole number, with 0 for none"
  :yes_no        => "1 for yes, and 0 for no"
  :rating        => "the step of the scale, as a number"
  :category      => "the category, always spelled the same way"
  :time_to_event => "the time until the event, or until you stopped watching"
}

fn with_safe_names(take found: List<Column>) -> List<Column> {
  claim have_different_names(result)

  // R's keywords are taken from the start.
  var taken =
    Set.of("break else for function if in next repeat while".words().list().map(it => Text(it)))
  for at, edit column in found {
    invariant have_different_names(found[..at])
      and every done in 0..at { taken.has(found[done].name) }

    base = identifier(column.name)
    var name = base, copies = 1
    while taken.has(name) {
      copies += 1
      name = "{base}_{copies}"
    }

    taken.add(name)
    column.name = name
  }

  found
}

// Makes a name that R and other programs accept as it is, such as leaf_area.
fn identifier(name: Str) -> Text {
  var spaced = ""
  for letter in unicode.lower(name).chars {
    spaced.push_char(if unicode.is_letter(letter) or letter.is_digit() { letter } else { ' ' })
  }

  joined = spaced.words().list().join("_")
  if joined.is_empty() or joined[0].is_digit() { "x{joined}" } else { joined }
}

pub fn cell(design: Design, row: Size, source: Source) -> Text {
  nesting = design.nesting
  match source {
    :tier(tier) => "{nesting.number(tier, nesting.unit_of(row, tier))}"
    :factor(index) => {
      factor = design.factors[index]
      if not factor.has_groups() { return "" }
      factor.groups[design.group_of(factor, row)]
    }
    :order | :outcome | :event => ""
  }
}

// Whether the download adds a ' to this name, so that a spreadsheet doesn't run it as a formula.
pub fn is_marked(name: Str) -> Bool {
  var writer = csv.Writer.for_people(',')
  writer.write_row([name])
  writer.take_text().bytes.count(it => it == '\'') > name.bytes.count(it => it == '\'')
}

pub fn to_csv(design: Design) -> Text {
  header = columns(design)
  var writer = csv.Writer.for_people(',')
  writer.write_row(header.map(column => column.name))
  for row in 0..design.nesting.measurements() {
    writer.write_row(header.map(column => cell(design, row, column.source)))
  }

  "\u{feff}{writer.take_text()}"  // Excel needs this mark to read the file as UTF-8.
}
