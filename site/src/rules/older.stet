// Reads the studies and links in which "the groups were unequal" was said of a level.
import json { Json }
import ./answers { Answers, Level, Repeats, Treatment, max_factors, max_levels }
import ./counts { parse_total }
import ./design { Complication, Scale }

// `shares` is none if the groups were equal.
pub data LevelV1 is Json {
  many: Text = "",
  one: Text = "",
  total: Text = "",
  spread: Text? = none,
  shares: Map<Text, Text>? = none,
}

pub data AnswersV1 is Json {
  outcome: Text = "",
  scale: Scale? = none,
  levels: List<LevelV1> = [LevelV1 {}],
  has_nothing_outside: Bool = false,
  repeats: Repeats = Repeats {},
  treatments: List<Treatment> = [Treatment {}],
  complications: List<Complication> = [],
} where 1 <= levels.size <= max_levels and treatments.size <= max_factors

pub fn upgraded(study: AnswersV1) -> Answers {
  Answers {
    outcome: study.outcome,
    scale: study.scale,
    levels: study.levels.map(it => Level {
      many: it.many,
      one: it.one,
      total: it.total,
      spread: it.spread,
      shares: it.shares else Map<Text, Text>(),
    }),
    has_nothing_outside: study.has_nothing_outside,
    repeats: study.repeats,
    treatments: List.filled_by(study.treatments.size, index => Treatment {
      ..study.treatments[index],
      is_unequal: was_unequal(study, index),
    }),
    complications: study.complications,
  }
}

// A ticked box is about the treatments whose sizes were typed under it, and those that are counted
// there, which takes as many things as they were applied to. With no sizes, it may also be about a
// treatment that's waiting to be placed.
fn was_unequal(study: AnswersV1, index: Size) -> Bool {
  place = if study.levels.size == 1 { some(Size(0)) } else { study.treatments[index].level }
  study.levels.any(level => {
    typed = level.shares else return false
    if typed.any((key, _) => ";{key}".contains(";{index}:")) { return true }
    placed = place else return typed.is_empty()
    study.levels.get(placed) is some(treated)
      and parse_total(treated.total) == parse_total(level.total)
  })
}
