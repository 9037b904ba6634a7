// The five tests that the page works out, as R's t.test, oneway.test, aov and fisher.test do.
import math
import ./distributions { critical_t, f_tail, t_tails }

pub type Test = welch_t | paired_t | welch_anova | blocked_anova | fisher_exact

// The second group minus the first, with its 95% confidence interval.
pub data Difference { estimate: F64, low: F64, high: F64 }

pub type Statistic =
  | t(value: F64, freedom: F64, difference: Difference)
  | f(value: F64, top: F64, bottom: F64)
  | exact

pub data Significance { statistic: Statistic, p: F64 }

// Differences below this share of the largest measurement come from rounding, as that between
// 1.1 - 1 and 2.1 - 2 does. To divide by one would make a huge t out of nothing.
const rounding = 2e-15

// Returns none if too little varies. Each group has two values or more, and matched values have the
// same position. `largest` is the size of the largest measurement that went into any of them.
pub fn significance(test: Test, groups: [List<F64>], largest: F64) -> Significance? {
  if test == :fisher_exact { return fisher_exact(groups[0], groups[1]) }

  // A power of two changes no digits, and keeps squares from overflowing or vanishing.
  exponent = largest.frexp().1
  scaled = groups.map(group => group.map(value => value.ldexp(-exponent)))
  match test {
    :welch_t => welch_t(scaled[0], scaled[1], exponent)
    :paired_t => paired_t(scaled[0], scaled[1], exponent)
    :welch_anova => welch_anova(scaled)
    else => blocked_anova(scaled)
  }
}

pub fn mean(values: [F64]) -> F64 {
  (total, count) = (math.exact_sum(values), F64(values.size))
  if total.is_finite() { total / count } else { math.exact_sum(values.map(it => it / count)) }
}

fn square(x: F64) -> F64 { x * x }

fn unless_rounding(difference: F64) -> F64 {
  if difference.abs() < rounding { 0.0 } else { difference }
}

// The square of the standard error of these values' mean.
fn squared_error(values: [F64]) -> F64 {
  (center, count) = (mean(values), F64(values.size))
  values.sum(value => square(unless_rounding(value - center))) / (count - 1.0) / count
}

fn welch_t(first: [F64], second: [F64], exponent: Int) -> Significance? {
  (one, other) = (squared_error(first), squared_error(second))
  if one + other == 0.0 { return none }
  freedom =
    square(one + other) / (square(one) / F64(first.size - 1) + square(other) / F64(second.size - 1))
  t_test(mean(second) - mean(first), (one + other).sqrt(), freedom, exponent)
}

fn paired_t(first: [F64], second: [F64], exponent: Int) -> Significance? {
  changes = List.filled_by(first.size, pair => second[pair] - first[pair])
  error = squared_error(changes).sqrt()
  if error == 0.0 { return none }
  t_test(mean(changes), error, F64(changes.size - 1), exponent)
}

fn t_test(change: F64, error: F64, freedom: F64, exponent: Int) -> Significance {
  (estimate, margin) = (unless_rounding(change), critical_t(freedom) * error)
  difference = Difference {
    estimate: estimate.ldexp(exponent),
    low: (estimate - margin).ldexp(exponent),
    high: (estimate + margin).ldexp(exponent),
  }

  t = estimate / error
  Significance { statistic: :t(t, freedom, difference), p: t_tails(t, freedom) }
}

fn welch_anova(groups: [List<F64>]) -> Significance? {
  errors = groups.map(group => squared_error(group))
  if errors.any(error => error == 0.0) { return none }

  total = errors.sum(error => 1.0 / error)
  var center = 0.0, between = 0.0, imbalance = 0.0
  for at, group in groups { center += mean(group) / errors[at] / total }
  for at, group in groups {
    between += square(unless_rounding(mean(group) - center)) / errors[at]
    imbalance += square(1.0 - 1.0 / errors[at] / total) / F64(group.size - 1)
  }

  count = F64(groups.size)
  correction = imbalance / (square(count) - 1.0)
  f = between / (count - 1.0) / (1.0 + 2.0 * (count - 2.0) * correction)
  f_test(f, count - 1.0, 1.0 / (3.0 * correction))
}

fn blocked_anova(groups: [List<F64>]) -> Significance? {
  blocks = groups[0].size
  means = groups.map(group => mean(group))
  overall = mean(means)
  var residual = 0.0
  for block in 0..blocks {
    level = mean(groups.map(group => group[block])) - overall
    for at, group in groups {
      residual += square(unless_rounding(group[block] - means[at] - level))
    }
  }

  if residual == 0.0 { return none }
  between = F64(blocks) * means.sum(it => square(unless_rounding(it - overall)))
  (top, bottom) = (F64(groups.size - 1), F64((groups.size - 1) * (blocks - 1)))
  f_test(between / top / (residual / bottom), top, bottom)
}

fn f_test(f: F64, top: F64, bottom: F64) -> Significance {
  Significance { statistic: :f(f, top, bottom), p: f_tail(f, top, bottom) }
}

// Adds up the chance of each table with these totals that's no likelier than this one.
fn fisher_exact(first: [F64], second: [F64]) -> Significance? {
  observed = first.count(it => it == 1.0)
  (yeses, all) = (observed + second.count(it => it == 1.0), first.size + second.size)
  if yeses == 0 or yeses == all { return none }

  // R allows this much, so that rounding doesn't part two tables that are equally likely.
  limit = log_ways(first.size, observed) + log_ways(second.size, yeses - observed) + 1e-7
  var total = 0.0
  for here in max(0, yeses - second.size)..=min(first.size, yeses) {
    ways = log_ways(first.size, here) + log_ways(second.size, yeses - here)
    if ways <= limit { total += (ways - log_ways(all, yeses)).exp() }
  }

  Significance { statistic: :exact, p: min(total, 1.0) }
}

// The logarithm of the number of ways to choose some of these things.
fn log_ways(things: Int, chosen: Int) -> F64 {
  F64(things + 1).ln_gamma() - F64(chosen + 1).ln_gamma() - F64(things - chosen + 1).ln_gamma()
}
