import random
import ../rules/answers { Answers, Repeats }
import ../rules/fieldwork { Fieldwork, fieldwork, seeds }
import ../rules/reconstruct { reconstruct }
import ../rules/studies { design_of, simple }

// An "x" is a measurement, and a "-" is a missing one.
fn values_of(pattern: Str) -> List<Value> {
  pattern.replace(" ", "").bytes
    .map(it => if it == 'x' { Value.number(1.0) } else { Value.missing })
}

test "in any study, the units with data are those that have a row left" {
  seed = each(0..seeds)
  study = fieldwork(seed)
  design = reconstruct(study.answers)
  var dice = random.new(seed), left = Fieldwork { answers: study.answers, rows: [] }
  var values = List<Value>()
  kept_in_ten = dice.below(11)
  for row in study.rows {
    is_kept = dice.below(10) < kept_in_ten
    values.push(if is_kept { :category } else { :missing })
    if is_kept { left.rows.push(row) }
  }

  expect missing_count(values) == study.rows.size - left.rows.size
  for factor in design.factors {
    index = factor.treatment else continue
    level = study.answers.treatments[index].level else panic("it was placed")
    if not factor.has_groups() {
      expect units_with_data(design, values, factor, 0) == left.things_at(level)
    }

    for group, name in factor.groups {
      expect units_with_data(design, values, factor, group) == left.things_in(level, index, name)
    }
  }
}

test "one leaf on each of two trays is enough for a group, and ten on one tray aren't" {
  design = design_of(:leaves)
  expect not has_thin_group(design, values_of("x--------- ---------x xxxxxxxxxx x---------"))
  expect has_thin_group(design, values_of("xxxxxxxxxx xxxxxxxxxx xxxxxxxxxx ----------"))
}

test "a week needs two units only if the weeks are all that's compared" {
  var study = simple(:amount, [4], 0)
  study.repeats = Repeats { kind: :over_time, times: "3", occasions: "weeks" }
  values = values_of("xxxx xxxx x---")
  expect not has_thin_group(reconstruct(study), values)
  expect has_thin_group(reconstruct(Answers { ..study, treatments: [] }), values)
}
