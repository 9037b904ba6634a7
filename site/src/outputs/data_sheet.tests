import ../rules/answers { Answers, Repeats }
import ../rules/division
import ../rules/fieldwork { Row, fieldwork, seeds }
import ../rules/reconstruct { reconstruct }
import ../rules/studies { Study, simple }

fn lines(answers: Answers) -> List<Text> {
  csv.rows(to_csv(reconstruct(answers)), ',').map(row => row.join("|"))
}

test "a plant keeps its number from week to week, and a new one gets a new number" {
  var answers = simple(:amount, [2, 2], 0)
  answers.repeats = Repeats { kind: :over_time, times: "2", occasions: "weeks", level: 1 }
  expect lines(answers) == [
    "tray|plant|week|heat|outcome", "1|1|1|group 1|", "2|2|1|group 2|", "1|1|2|group 1|",
    "2|2|2|group 2|",
  ]
  answers.repeats.level = 0
  answers.repeats.scope = :one_time
  expect lines(answers) == [
    "tray|week|plant|heat|outcome", "1|1|1|group 1|", "2|1|2|group 2|", "1|2|3|group 1|",
    "2|2|4|group 2|",
  ]
}

test "awkward names make distinct, safe columns" {
  var answers = Answers { ..simple(:time_to_event, [2], 0), outcome: "Event" }
  answers.levels[0].many = "repeats"
  answers.treatments[0].name = "2,4-D (Größe)"
  answers.treatments[0].groups = ["=1+1", "a, \"b\""]
  expect lines(answers) == ["repeat_2|x2_4_d_größe|event|event_2", "1|'=1+1||", "2|a, \"b\"||"]
}

test "counting the different units in the table gives the sample size" (study: Study) {
  design = reconstruct(study.answers())
  for index, factor in design.factors {
    var units = Map<Text, Set<Text>>()
    for row in 0..design.nesting.measurements() {
      units.get_or_insert(cell(design, row, :factor(index)), Set())
        .add(cell(design, row, :tier(factor.given_to)))
    }

    expect factor.groups.map(group => units[group].size) == design.sample_sizes(factor)
  }
}

// What a row should have under a heading. The columns that are left to fill in have nothing.
fn expected_cell(answers: Answers, row: Row, heading: Str) -> Text {
  if ["tray", "pot", "plant", "leaf"].find(heading) is some(level) { return "{row.things[level]}" }
  if heading is "week" | "reading" { return "{row.time + 1}" }
  index = answers.treatments.find_where(it => it.name == heading) else return ""
  row.groups.get(index) else ""
}

test "the table of an uneven study has the rows that were measured" {
  study = fieldwork(each(0..seeds))
  found = lines(study.answers)
  headings = found[0].split('|').list()
  others = 1 + Int(study.answers.repeats.kind != :once) + Int(study.answers.scale == :time_to_event)
  expect headings.size == study.answers.levels.size + study.answers.treatments.size + others
  expect found[1..]
    == study.rows.map(row => headings.map(it => expected_cell(study.answers, row, it)).join("|"))
}

// The form in which the script needs each column that's left to fill in. It takes 1 for a yes, and
// Surv takes 1 for an event. It compares ratings by size, and categories by their spelling.
table needed(heading: Str, scale: Scale) -> Str? {
  "outcome" | :amount        => "a number, without its unit"
  "outcome" | :count         => "a whole number, with 0 for none"
  "outcome" | :yes_no        => "1 for yes, and 0 for no"
  "outcome" | :rating        => "the step of the scale, as a number"
  "outcome" | :category      => "the category, always spelled the same way"
  "outcome" | :time_to_event => "the time until the event, or until you stopped watching"
  "event"   | _              => "1 if the event came, and 0 if it hadn’t yet"
  "order"   | _              => "1 if this turn came first, 2 if second, and so on"
  _         | _              => none
}

test "in any study, the table asks for each value in the form that the script reads" {
  answers = fieldwork(each(0..seeds)).answers
  for column in columns(reconstruct(answers)) {
    number = answers.treatments.find_where(it => it.name == column.name and it.origin == :number)
    if number is some(index) {
      level = division.home_level(answers, index) else panic("it was placed")
      expect column.instruction
        == "a number, the same in every row of one {answers.noun(level).one}"
    } else {
      expect column.instruction == needed(column.name, answers.scale else panic("it was chosen"))
    }
  }
}
