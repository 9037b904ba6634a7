// One-way analysis of variance. With two groups, it's the same as Student's t test.

pub fn mean(values: [F64]) -> F64 { values.sum() / F64(values.size) }

// Returns none if no group has a second value to measure chance by.
pub fn p_value(groups: [List<F64>]) -> F64? {
  require groups.size >= 2 and every group in groups { not group.is_empty() }

  count = groups.sum(group => group.size)
  if count == groups.size { return none }

  overall = groups.sum(group => group.sum()) / F64(count)
  var between = 0.0, within = 0.0
  for group in groups {
    center = mean(group)
    between += F64(group.size) * (center - overall) * (center - overall)
    within += group.sum(value => (value - center) * (value - center))
  }

  incomplete_beta(
    within / (within + between),
    F64(count - groups.size) / 2.0,
    F64(groups.size - 1) / 2.0,
  )
}

// The regularized incomplete beta function, by the continued fraction in DLMF 8.17.22.
fn incomplete_beta(x: F64, a: F64, b: F64) -> F64 {
  // The fraction only converges quickly below this point, so symmetry is used above it.
  if x > (a + 1.0) / (a + b + 2.0) { 1.0 - lower_tail(1.0 - x, b, a) } else { lower_tail(x, a, b) }
}

fn lower_tail(x: F64, a: F64, b: F64) -> F64 {
  var fraction = 1.0
  for step in reverse 0..60 {
    m = F64(step)
    even = (m + 1.0) * (b - m - 1.0) * x / ((a + 2.0 * m + 1.0) * (a + 2.0 * m + 2.0))
    odd = -(a + m) * (a + b + m) * x / ((a + 2.0 * m) * (a + 2.0 * m + 1.0))
    fraction = 1.0 + odd / (1.0 + even / fraction)
  }

  log_beta = log_gamma(a) + log_gamma(b) - log_gamma(a + b)
  (a * x.ln() + b * (1.0 - x).ln() - log_beta).exp() / (a * fraction)
}

const log_root_pi = 0.5723649429247001

// Degrees of freedom are whole, so x is a whole number or a half, and can be stepped down exactly.
fn log_gamma(x: F64) -> F64 {
  var rest = x, total = 0.0
  while rest > 1.0 {
    rest -= 1.0
    total += rest.ln()
  }

  if rest < 1.0 { total + log_root_pi } else { total }
}

test "the critical values in a printed F table give their p values" {
  (f, top, bottom, p) = each(
    (18.513, 1.0, 2.0, 0.05),
    (4.085, 1.0, 40.0, 0.05),
    (3.354, 2.0, 27.0, 0.05),
    (5.636, 5.0, 10.0, 0.01),
    (3.851, 1.0, 1000.0, 0.05),
    (1.0, 1.0, 1.0, 0.5),
    (0.4587, 1.0, 90.0, 0.5),
  )
  found = incomplete_beta(bottom / (bottom + top * f), bottom / 2.0, top / 2.0)
  expect (found - p).abs() < 0.0001
}

test "two small groups match a t test that's worked by hand" {
  // Here t² = 8 on 2 degrees of freedom, where p = 1 - sqrt(t² / (t² + 2)).
  p = p_value([[1.0, 3.0], [5.0, 7.0]]) else panic("there are two of each")
  expect (p - 0.105573).abs() < 0.000001
  expect p_value([[1.0], [5.0]]) is none
}
