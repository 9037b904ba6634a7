import random
import ../rules/fieldwork { Fieldwork, fieldwork, seeds }
import ../rules/reconstruct { reconstruct }

test "in any study, the units with data are those that have a row left" {
  seed = each(0..seeds)
  study = fieldwork(seed)
  design = reconstruct(study.answers)
  var dice = random.new(seed), left = Fieldwork { answers: study.answers, rows: [] }
  var values = List<Value>()
  kept_in_ten = dice.below(11)
  for row in study.rows {
    is_kept = dice.below(10) < kept_in_ten
    values.push(if is_kept { :category } else { :missing })
    if is_kept { left.rows.push(row) }
  }

  expect missing_count(values) == study.rows.size - left.rows.size
  for factor in design.factors {
    index = factor.treatment else continue
    level = study.answers.treatments[index].level else panic("it was placed")
    if not factor.has_groups() {
      expect units_with_data(design, values, factor, 0) == left.things_at(level)
    }

    for group, name in factor.groups {
      expect units_with_data(design, values, factor, group) == left.things_in(level, index, name)
    }
  }
}
