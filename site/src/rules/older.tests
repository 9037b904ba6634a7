import codec
import ./notebook

// Which treatments are unequal in an old link to cages of 24 mice.
fn unequal_in(cages: Str, mice: Str, treatments: Str) -> List<Bool> {
  saved =
    `{"levels":[{` + cages + `},{"total":"24"` + mice + `}],"treatments":[` + treatments + "]}"
  study = notebook.from_fragment("study={codec.base64_url(saved)}") else panic("an old link opens")
  study.treatments.map(it => it.is_unequal)
}

test unequal_in {
  `"total":"4"`, "", `{"level":1},{}`                                   => [false, false]
  `"total":"4"`, `,"shares":{}`, `{"level":0},{"level":1},{}`           => [false, true, true]
  `"total":"4"`, `,"shares":{"1:0;":"2"}`, `{"level":0},{"level":0},{}` => [false, true, false]
  `"total":"4","shares":{}`, "", `{"level":0},{"level":1}`              => [true, false]
  `"total":"24","shares":{}`, "", `{"level":1}`                         => [true]
}

test "one new plant to a tray doesn't make the trays' groups unequal" {
  study = AnswersV1 {
    levels: [LevelV1 { total: "8" }, LevelV1 { total: "8", shares: Map<Text, Text>() }],
    repeats: Repeats { kind: :over_time, level: 0 },
    treatments: [Treatment { level: 0 }, Treatment { level: 1 }],
  }

  expect upgraded(study).treatments.map(it => it.is_unequal) == [false, true]
}
