import ../rules/studies { design_of }

// The percentages of 4,000 runs of the leaf study that raise an alarm, by leaf and by tray.
fn alarm_rates(likeness: Likeness) -> (Int, Int) {
  leaves = layout(design_of(:leaves)) else panic("its leaves are clustered")
  tested = List.filled_by(4000, run => test_both_ways(leaves, invent(leaves, likeness, run)))
  (
    tested.count(it => is_alarm(it.by_measurement)) / 40,
    tested.count(it => is_alarm(it.by_cluster)) / 40,
  )
}

test "leaves that share nothing can be counted either way" {
  expect alarm_rates(0) is (4..=5, 4..=5)
}

// A separate simulation of 400,000 runs, in Python, gave 46%.
test "when half of the variance is between trays, only counting trays keeps to 5%" {
  expect alarm_rates(50) is (44..=47, 4..=5)
}

test "the layout is the design's, and there's none without clusters under a treatment" {
  classes = layout(design_of(:classes)) else panic("its pupils are clustered")
  expect classes.clusters.map(it => (it.group, it.size))
    == [(0, 24), (0, 18), (0, 22), (1, 27), (1, 15), (1, 25)]
  expect layout(design_of(:trial)) is none and layout(design_of(:coffee)) is none
}
