// One-way analysis of variance. With two groups, it's the same as Student's t test.
import ../statistics/distributions { incomplete_beta }

pub fn mean(values: [F64]) -> F64 { values.sum() / F64(values.size) }

// Returns none if no group has a second value to measure chance by.
pub fn p_value(groups: [List<F64>]) -> F64? {
  require groups.size >= 2 and every group in groups { not group.is_empty() }

  count = groups.sum(group => group.size)
  if count == groups.size { return none }

  overall = groups.sum(group => group.sum()) / F64(count)
  var between = 0.0, within = 0.0
  for group in groups {
    center = mean(group)
    between += F64(group.size) * (center - overall) * (center - overall)
    within += group.sum(value => (value - center) * (value - center))
  }

  incomplete_beta(
    within / (within + between),
    F64(count - groups.size) / 2.0,
    F64(groups.size - 1) / 2.0,
  )
}

test "two small groups match a t test that's worked by hand" {
  // Here t² = 8 on 2 degrees of freedom, where p = 1 - sqrt(t² / (t² + 2)).
  p = p_value([[1.0, 3.0], [5.0, 7.0]]) else panic("there are two of each")
  expect (p - 0.105573).abs() < 0.000001
  expect p_value([[1.0], [5.0]]) is none
}
