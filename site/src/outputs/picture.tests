import ../rules/reconstruct { reconstruct }
import ../rules/studies { Study, simple }

// How many measurements the figures stand for, in a study where the units of a run are all alike.
fn stood_for(drawn: [Figure]) -> Int {
  var total = 0, last = 0
  for figure in drawn {
    match figure.shape {
      :dot => last = 1
      :box(inside) => last = stood_for(inside)
      :more(count) => last *= count
    }

    total += last
  }

  total
}

test "every measurement is drawn or counted" (study: Study) {
  design = reconstruct(study.answers())
  expect stood_for(picture(design)) == design.nesting.measurements()
}

test "a thinned drawing still shows each group" {
  drawn = picture(reconstruct(simple(:amount, [100, 200], 0)))
  expect drawn[5..8].map(it => "{it.label}: {it.marks[0].letter}")
    == ["Tray 6: A", "44 trays more: A", "Tray 51: B"]
}

test "a study with many boxes gets a drawing with few" {
  drawn = picture(reconstruct(simple(:amount, [100, 25_000, 50_000], 0)))
  expect drawn.sum(tray => if tray.shape is :box(plants) {
    plants.count(it => it.shape is :box(_))
  } else {
    0
  }) == 24

  expect stood_for(drawn) == 50_000
}
