import random

// Groups are parted by "|".
fn run(test: Test, text: Str) -> Significance? {
  groups = text.split('|').list().map(group => group.words().list().filter_map(it => it.to_float()))
  tested(test, groups)
}

fn tested(test: Test, groups: [List<F64>]) -> Significance? {
  significance(test, groups, groups.flat_map(group => group.map(it => it.abs())).max() else 0.0)
}

fn figures(found: Significance?) -> Text {
  result = found else return "undefined"
  numbers: List<F64> = match result.statistic {
    :t(t, freedom, difference) => [difference.estimate, difference.low, difference.high, t, freedom]
    :f(f, top, bottom) => [f, top, bottom]
    :exact => []
  }

  (numbers + [result.p]).map(it => it.to_fixed(4)).join(" ")
}

// These are the well-known figures for R's `sleep`, with the second group minus the first.
test "both t tests give the published figures for Student's sleep data" {
  sleep = "0.7 -1.6 -0.2 -1.2 -0.1 3.4 3.7 0.8 0 2 | 1.9 0.8 1.1 0.1 -0.1 4.4 5.5 1.6 4.6 3.4"
  expect figures(run(:welch_t, sleep)) == "1.5800 -0.2055 3.3655 1.8608 17.7765 0.0794"
  expect figures(run(:paired_t, sleep)) == "1.5800 0.7001 2.4599 4.0621 9.0000 0.0028"
}

test "Welch's ANOVA of four unequal groups matches a separate working in Python" {
  expect figures(run(:welch_anova, "1 2 | 3 9 4 | 5 6 8 20 | 2 2 3 7 1"))
    == "2.6483 3.0000 5.0011 0.1605"
}

test "the blocked ANOVA takes the blocks out of the error" {
  expect figures(run(:blocked_anova, "20 24 18 27 22 21 | 22 25 21 27 25 24 | 21 27 19 30 22 25"))
    == "5.0000 2.0000 10.0000 0.0313"
}

fn p_of(found: Significance?) -> F64 { found?.p else panic("the values vary") }

test "with two groups, each ANOVA agrees with its t test, in any unit and from any zero" {
  var dice = random.new(each(0..50))
  count = 2 + dice.below(20)
  groups = List.filled_by(2, _ => List.filled_by(count, _ => dice.normal()))
  (unit, zero) = each((1.0, 0.0), (1e-300, 0.0), (-1e300, 0.0), (1.0, 1e6))
  moved = groups.map(group => group.map(it => it * unit + zero))
  expect p_of(tested(:welch_anova, moved)).is_near(p_of(tested(:welch_t, groups)), 1e-7)
  expect p_of(tested(:blocked_anova, moved)).is_near(p_of(tested(:paired_t, groups)), 1e-7)
  expect p_of(tested(:welch_t, moved)).is_near(p_of(tested(:welch_t, groups)), 1e-7)
}

test "a test is undefined where too little varies, even if rounding hides that" {
  (test, text) = each(
    (Test.welch_t, "20 20 | 20 20"),
    (Test.welch_t, "0 0 | 0 0"),
    (Test.welch_t, "0.1 0.1 0.1 | 0.7 0.7 0.7"),
    (Test.paired_t, "1 2 1000 | 1.1 2.1 1000.1"),
    (Test.welch_anova, "1 2 | 0.1 0.1 0.1 | 5 9"),
    (Test.blocked_anova, "1.1 2.2 70.7 | 1.2 2.3 70.8 | 1.4 2.5 71"),
    (Test.fisher_exact, "1 1 | 1 1 1"),
    (Test.fisher_exact, "0 0 | 0 0 0"),
  )
  expect run(test, text) is none
}

test "one group that varies is enough for Welch's t test, and so is a very little variation" {
  expect figures(run(:welch_t, "5 5 5 | 6 8")) == "2.0000 -10.7062 14.7062 2.0000 1.0000 0.2952"
  expect p_of(run(:paired_t, "1000000 1000000 | 1000000.001 1000000.003")).is_near(0.2952, 1e-4)
}

test "means that differ only by rounding don't differ" {
  expect figures(run(:welch_t, "0.1 0.2 | 0.3 0")).starts_with("0.0000 ")
  expect run(:welch_t, "0.1 0.2 | 0.3 0")?.statistic is some(:t(t, _, _)) and t == 0.0
}

fn answers(yeses: Int, size: Int) -> List<F64> {
  List.filled_by(size, at => if at < yeses { 1.0 } else { 0.0 })
}

fn choose(things: Int, chosen: Int) -> Int {
  if chosen < 0 or chosen > things { return 0 }
  if chosen == 0 { 1 } else { choose(things - 1, chosen - 1) * things / chosen }
}

test "Fisher's test matches a count in whole numbers, for every small table" {
  (first, second) = (each(2..10), each(2..10))
  for one in 0..=first {
    for other in 0..=second {
      if one + other == 0 or one + other == first + second { continue }
      ways = List.filled_by(first + 1, it => choose(first, it) * choose(second, one + other - it))
      expected = F64(ways.filter(it => it <= ways[one]).sum()) / F64(ways.sum())
      found = tested(:fisher_exact, [answers(one, first), answers(other, second)])
      expect p_of(found).is_near(expected, 1e-12)
    }
  }
}

test "and one in Python's exact fractions, for the largest" {
  (one, first, other, second, p) =
    each((12_400, 25_000, 12_650, 25_000, 0.02593772756), (3, 10_000, 40, 40_000, 0.03404463829))
  expect p_of(tested(:fisher_exact, [answers(one, first), answers(other, second)])).is_near(p, 1e-9)
}
