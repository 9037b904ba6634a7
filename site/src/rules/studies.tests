// Complete sets of answers for other tests to share, since random ones would nearly all have gaps.
import ./answers { Answers, Level, Origin, RepeatKind, Repeats, Treatment }
import ./design { Design, Scale }
import ./division
import ./edits
import ./examples { Example, level }
import ./reconstruct { reconstruct }

pub type Few = Int where 1 <= it <= 3

pub data Sketch { origin: Origin, has_three_groups: Bool, level: Few, is_kept: Bool }

// `copies` is how many things in each parent have each combination of groups.
pub data Study {
  scale: Scale,
  depth: Few,
  copies: [Few; 3],
  is_large: Bool,
  repeat: RepeatKind,
  followed: Few,
  treatments: [Sketch?; 2],
}

pub fn Study.answers(self) -> Answers {
  var answers = Answers {
    scale: @scale,
    levels: List.filled_by(@depth, at => level(at + 1, ["trays", "plants", "leaves"][at])),
    has_nothing_outside: true,
    repeats: Repeats {
      kind: @repeat,
      times: "3",
      occasions: "weeks",
      level: @followed % @depth,
      scope: :one_time,
    },
    treatments: [],
  }

  for index, sketch in @treatments {
    if sketch is some(found) { answers.treatments.push(found.treatment(index, answers)) }
  }

  if @repeat == :in_turn and not answers.treatments.any(it => answers.is_in_turn(it)) {
    answers.repeats.kind = :once
  }

  splits = List.filled_by(@depth, at => division.combinations(answers, at).size)
  var total = if @is_large { 10 } else { 1 }
  for at, split in splits {
    total *= split * @copies[at]
    answers.levels[at].total = "{total}"
  }

  answers
}

fn Sketch.treatment(self, index: Size, answers: Answers) -> Treatment {
  place = Size(@level % answers.levels.size)
  Treatment {
    name: ["heat", "water"][index],
    origin: @origin,
    groups: if @has_three_groups { ["low", "mid", "high"] } else { ["low", "high"] },
    level: place,
    is_kept: @is_kept or answers.is_fresh(place),
  }
}

pub fn design_of(example: Example) -> Design { reconstruct(example.answers()) }

// A study of amounts, each of which was measured once.
pub fn measuring(outcome: Str, levels: [Level], treatments: [Treatment]) -> Answers {
  Answers {
    outcome,
    scale: :amount,
    levels,
    has_nothing_outside: true,
    repeats: Repeats { kind: :once },
    treatments,
  }
}

// A study with one treatment, whose things were measured once.
pub fn simple(scale: Scale, totals: [Int], treated: Size, groups: Size = 2) -> Answers {
  Answers {
    scale,
    levels: List.filled_by(totals.size, at => level(totals[at], ["trays", "plants", "leaves"][at])),
    has_nothing_outside: true,
    repeats: Repeats { kind: :once },
    treatments: [Treatment { name: "heat", groups: List.filled(groups, ""), level: treated }],
  }
}

// Types the sizes of the two groups of the first treatment.
pub fn type_shares(edit answers: Answers, treated: Size, first: Str, second: Str) {
  edits.set_share(edit answers, treated, "0:0;", first)
  edits.set_share(edit answers, treated, "0:1;", second)
}
