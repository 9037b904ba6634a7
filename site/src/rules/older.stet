// Reads the studies and links in which "the groups were unequal" was said of a level.
import json { Json }
import ./answers { Answers, Level, Repeats, Treatment, max_factors, max_levels }
import ./design { Complication, Scale }
import ./division

// `shares` is none if the groups were equal.
pub data LevelV1 is Json {
  many: Text = "",
  one: Text = "",
  total: Text = "",
  spread: Text? = none,
  shares: Map<Text, Text>? = none,
}

pub data AnswersV1 is Json {
  outcome: Text = "",
  scale: Scale? = none,
  levels: List<LevelV1> = [LevelV1 {}],
  has_nothing_outside: Bool = false,
  repeats: Repeats = Repeats {},
  treatments: List<Treatment> = [Treatment {}],
  complications: List<Complication> = [],
} where 1 <= levels.size <= max_levels and treatments.size <= max_factors

pub fn upgraded(study: AnswersV1) -> Answers {
  var answers = Answers {
    outcome: study.outcome,
    scale: study.scale,
    levels: study.levels.map(it => Level {
      many: it.many,
      one: it.one,
      total: it.total,
      spread: it.spread,
      shares: it.shares else Map<Text, Text>(),
    }),
    has_nothing_outside: study.has_nothing_outside,
    repeats: study.repeats,
    treatments: study.treatments,
    complications: study.complications,
  }

  for index in 0..answers.treatments.size {
    answers.treatments[index].is_unequal = was_unequal(study, answers, index)
  }

  answers
}

// A ticked box is about the treatments whose sizes were typed under it, and those that are placed
// or counted there. With no sizes, it may also be about a treatment that's waiting to be placed.
fn was_unequal(study: AnswersV1, answers: Answers, index: Size) -> Bool {
  for level, saved in study.levels {
    typed = saved.shares else continue
    is_here = match answers.chosen_level(answers.treatments[index].level) {
      some(placed) => (division.home_level(answers, index) else placed) <= level <= placed
      none => typed.is_empty()
    }

    if is_here or typed.any((key, _) => division.is_key_for(key, index)) { return true }
  }

  false
}
