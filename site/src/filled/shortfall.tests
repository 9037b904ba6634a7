import ../rules/answers { Answers, Repeats }
import ../rules/reconstruct { reconstruct }
import ../rules/studies { design_of, simple }

// An "x" is a measurement, and a "-" is a missing one.
fn values_of(pattern: Str) -> List<Value> {
  pattern.replace(" ", "").bytes
    .map(it => if it == 'x' { Value.number(1.0) } else { Value.missing })
}

test "one leaf on each of two trays is enough for a group, and ten on one tray aren't" {
  design = design_of(:leaves)
  expect thin_groups(design, values_of("x--------- ---------x xxxxxxxxxx x---------")).is_empty()
  expect thin_groups(design, values_of("xxxxxxxxxx xxxxxxxxxx xxxxxxxxxx ----------"))
    == [Group { factor: 0, group: 1 }]
}

test "a week needs two units only if the weeks are all that's compared" {
  var study = simple(:amount, [4], 0)
  study.repeats = Repeats { kind: :over_time, times: "3", occasions: "weeks" }
  values = values_of("xxxx xxxx x---")
  expect thin_groups(reconstruct(study), values).is_empty()
  expect thin_groups(reconstruct(Answers { ..study, treatments: [] }), values)
    == [Group { factor: 0, group: 2 }]
}
