// Studies and filled-in tables for other tests to share.
import csv
import random
import ../outputs/data_sheet
import ../outputs/formula
import ../rules/answers { Answers, Repeats, Treatment }
import ../rules/design { Design }
import ../rules/examples { Example, level }
import ../rules/reconstruct { reconstruct }
import ../rules/studies { measuring }

// A table's rows, the first of which is its header.
pub data Table { rows: List<List<Text>> }

// The study's download, with these outcomes going down it. A "-" leaves one empty.
pub fn filled(study: Answers, outcomes: Str) -> Table {
  design = reconstruct(study)
  var table = Table { rows: csv.rows(data_sheet.to_csv(design), ',') }
  columns = data_sheet.columns(design)
  outcome = columns.first_where(it => it.source == :outcome) else panic("every table has one")
  table.fill(outcome.name, outcomes)
  table
}

pub fn Table.fill(edit self, heading: Str, values: Str) {
  for at, value in values.words().list() {
    @set(at + 2, heading, if value == "-" { "" } else { value })
  }
}

pub fn Table.set(edit self, line: Int, heading: Str, value: Str) {
  column = @rows[0].find(heading) else panic("the table has no such column")
  @rows[line - 1][column] = value
}

// The cells under these headings, for each row but the header.
pub fn Table.under(self, headings: [Text]) -> List<List<Text>> {
  places = headings.map(it => @rows[0].find(it) else panic("the table has no such column"))
  @rows[1..].map(row => picked(row, places))
}

pub fn Table.text(self, separator: csv.Separator = ',') -> Text {
  var writer = csv.Writer.for_programs(separator)
  for row in @rows { writer.write_row(row) }
  writer.take_text()
}

// The positions of the columns that have a tier's things, their parents and their own groups.
pub data Sorting { thing: Int, parent: List<Int>, groups: List<Int> }

pub fn Table.sortings(self, design: Design) -> List<Sorting> {
  var found = List<Sorting>()
  for at, tier in design.nesting.tiers {
    groups = design.grouped_at(at).filter_map(factor => @rows[0].find(factor.name))
    if tier.kind != :things or groups.is_empty() { continue }
    parent = if at == 0 { List<Text>() } else { formula.unit_columns(design, at - 1) }
    found.push(Sorting {
      thing: at,
      parent: parent.filter_map(name => @rows[0].find(name)),
      groups,
    })
  }

  found
}

pub fn picked(row: [Text], columns: [Int]) -> List<Text> { columns.map(at => row[at]) }

// Shuffles the groups among the things of each parent.
pub fn Table.draw_lots(edit self, edit dice: random.Rng, design: Design) {
  for sorting in @sortings(design) {
    var parents = Map<List<Text>, Map<Text, List<Text>>>(), drawn = Map<Text, List<Text>>()
    for row in @rows[1..] {
      edit things = parents.get_or_insert(picked(row, sorting.parent), Map())
      things[row[sorting.thing]] = picked(row, sorting.groups)
    }

    for _, things in parents {
      var lots = things.values()
      dice.shuffle(edit lots)
      for at, thing in things.keys() { drawn[thing] = lots[at] }
    }

    for edit row in @rows[1..] {
      for at, column in sorting.groups { row[column] = drawn[row[sorting.thing]][at] }
    }
  }
}

pub fn numbers_up_to(last: Int) -> Text { List.filled_by(last, at => "{at + 1}").join(" ") }

// Each plant's five leaves are spread evenly about its mean.
fn leaves_around(means: [Int]) -> Text {
  means.flat_map(mean => List.filled_by(5, at => "{mean + at - 2}")).join(" ")
}

pub fn leaves() -> Table {
  filled(Example.leaves.answers(), leaves_around([19, 21, 23, 25, 26, 28, 32, 34]))
}

pub fn coffee() -> Table {
  decaf = "310 295 342 288 305 330 299 315 360 280 325 400"
  filled(Example.coffee.answers(), "{decaf} 298 290 325 291 290 322 301 300 341 275 318 -")
}

pub fn trial() -> Table {
  filled(
    Example.trial.answers(),
    "1 ".repeat(12) + "0 ".repeat(18) + "1 ".repeat(21) + "0 ".repeat(9),
  )
}

pub fn pots_study() -> Answers {
  measuring(
    "height",
    [level(12, "pots")],
    [Treatment { name: "line", groups: ["1.1", "1.10", "1.2"] }],
  )
}

pub fn pots() -> Table { filled(pots_study(), "10 12 11 13 14 17 15 18 11 15 12 16") }

pub fn six_pots(groups: List<Text>) -> Answers {
  measuring("y", [level(6, "pots")], [Treatment { name: "g", groups }])
}

pub fn blocks_study() -> Answers {
  measuring(
    "yield",
    [level(6, "blocks"), level(18, "plots")],
    [Treatment { name: "variety", groups: ["a", "b", "c"], level: 1 }],
  )
}

pub fn blocks() -> Table {
  filled(blocks_study(), "20 22 21  24 25 27  18 21 19  27 27 30  22 25 22  21 24 25")
}

pub fn mice_over_weeks(weeks: Int) -> Answers {
  Answers {
    ..measuring("mass", [level(6, "mice")], []),
    repeats: Repeats { kind: :over_time, times: "{weeks}", occasions: "weeks" },
  }
}

// "Leaves in trays", with each plant given its own temperature.
pub fn plants_study() -> Answers {
  var study = Example.leaves.answers()
  study.treatments[0].level = 1
  study
}

pub fn plants() -> Table {
  filled(plants_study(), leaves_around([19, 22, 23, 25, 26, 30, 32, 33]))
}

pub fn plots_study() -> Answers {
  Answers { ..blocks_study(), levels: blocks_study().levels + [level(36, "plants")] }
}

// Plot 1 has no yields, plot 2 has 3 and 4, and so on.
pub fn plots() -> Table {
  var table = filled(plots_study(), numbers_up_to(36))
  table.fill("yield", "- -")
  table
}

// Field 2 has its strips the other way round, and no plot has the variety that it was drawn with.
pub fn split_plot() -> Table {
  var table = filled(Example.field.answers(), numbers_up_to(18))
  for plot in 7..=12 {
    table.set(plot + 1, "watering", if plot <= 9 { "dry" } else { "irrigated" })
  }

  table.fill("variety", "late early mid ".repeat(6))
  table
}
