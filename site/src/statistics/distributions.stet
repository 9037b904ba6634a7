// The F and t distributions. Degrees of freedom needn't be whole, since Welch's aren't.

// The chance of an F that's at least this large.
pub fn f_tail(f: F64, top: F64, bottom: F64) -> F64 {
  incomplete_beta(bottom / (bottom + top * f), bottom / 2.0, top / 2.0)
}

// The chance of a t that's at least this far from 0, on either side.
pub fn t_tails(t: F64, freedom: F64) -> F64 { f_tail(t * t, 1.0, freedom) }

// The t whose two tails hold 5%. It's 12.7 on one degree of freedom, and no test has fewer.
pub fn critical_t(freedom: F64) -> F64 {
  var low = 0.0, high = 13.0
  for _ in 0..50 {
    middle = (low + high) / 2.0
    if t_tails(middle, freedom) > 0.05 { low = middle } else { high = middle }
  }

  high
}

// The regularized incomplete beta function, by the continued fraction in DLMF 8.17.22.
pub fn incomplete_beta(x: F64, a: F64, b: F64) -> F64 {
  // The fraction only converges quickly below this point, so symmetry is used above it.
  if x > (a + 1.0) / (a + b + 2.0) { 1.0 - lower_tail(1.0 - x, b, a) } else { lower_tail(x, a, b) }
}

fn lower_tail(x: F64, a: F64, b: F64) -> F64 {
  var fraction = 1.0
  for step in reverse 0..60 {
    m = F64(step)
    even = (m + 1.0) * (b - m - 1.0) * x / ((a + 2.0 * m + 1.0) * (a + 2.0 * m + 2.0))
    odd = -(a + m) * (a + b + m) * x / ((a + 2.0 * m) * (a + 2.0 * m + 1.0))
    fraction = 1.0 + odd / (1.0 + even / fraction)
  }

  log_beta = a.ln_gamma() + b.ln_gamma() - (a + b).ln_gamma()
  (a * x.ln() + b * (1.0 - x).ln() - log_beta).exp() / (a * fraction)
}

test "the critical values in a printed F table give their p values" {
  (f, top, bottom, p) = each(
    (18.513, 1.0, 2.0, 0.05),
    (4.085, 1.0, 40.0, 0.05),
    (3.354, 2.0, 27.0, 0.05),
    (5.636, 5.0, 10.0, 0.01),
    (3.851, 1.0, 1000.0, 0.05),
    (1.0, 1.0, 1.0, 0.5),
    (0.4587, 1.0, 90.0, 0.5),
  )
  found = incomplete_beta(bottom / (bottom + top * f), bottom / 2.0, top / 2.0)
  expect (found - p).abs() < 0.0001
}

// These are from integrating the density to 30 digits, with Python's mpmath.
test "tails are exact for Welch's fractions, and for the largest study" {
  (f, top, bottom, p) = each(
    (4.92, 1.0, 1.74, 0.17546215982),
    (7.31, 2.0, 5.65, 0.0270816440144),
    (400.0, 1.0, 1.001, 0.0317154460107),
    (0.001, 1.0, 3.3, 0.976589890203),
    (2.9, 1.0, 49998.0, 0.0885857679034),
    (3.1, 1.0, 49998.0, 0.0782984068877),
    (10.0, 1.0, 24999.5, 0.00156727301277),
    (1.17, 11.0, 45815.0, 0.301943272028),
    (1.2, 11.0, 45815.0, 0.280493125448),
    (2.0, 5.0, 22000.25, 0.0752803220057),
    (0.0, 2.0, 10.0, 1.0),
  )
  expect (f_tail(f, top, bottom) / p - 1.0).abs() < 1e-8
}

test "so is the t of a 95% interval" {
  (freedom, t) = each(
    (1.0, 12.7062047362),
    (1.74, 4.98149170917),
    (10.0, 2.22813885199),
    (49998.0, 1.96001143299),
  )
  expect (critical_t(freedom) - t).abs() < 1e-8
}
