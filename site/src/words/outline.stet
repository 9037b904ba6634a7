// Describes a study that can't be laid out, straight from its answers.
import ../rules/answers { Answers, name_or }
import ../rules/counts
import ../rules/division
import ../rules/nouns { capitalized, listed, paragraph }
import ./complications
import ./referral { scale_name }

pub fn description(answers: Answers) -> List<Text> {
  // It has a sentence for each treatment and each complication.
  claim result.size == 2
  claim every index in 0..answers.treatments.size {
    result[0].contains(treatment_sentence(answers, index))
  }

  claim every kind in answers.complications {
    result[0].contains("{complications.statement(kind)}.")
  }

  scale = if answers.scale is some(known) { ", which is {scale_name(known)}" } else { "" }
  levels = List.filled_by(answers.levels.size, level => Size(level))
  things = levels.map(level => answers.as_typed(level))
  var sentences: List<Text> = [
    "The outcome is {name_or(answers.outcome, "outcome")}{scale}.",
    "The study has {things.reversed().join(" in ")}.",
  ]

  if repeats_sentence(answers) is some(sentence) { sentences.push(sentence) }
  if fresh_sentence(answers) is some(sentence) { sentences.push(sentence) }
  sentences.append(levels[1..].filter_map(level => list_sentence(answers, level)))
  treatments = List.filled_by(answers.treatments.size, index => treatment_sentence(answers, index))
  ticked = answers.complications.map(kind => "{complications.statement(kind)}.")
  sentences.extend(treatments)
  sentences.append(levels.filter_map(level => sizes_sentence(answers, level)))
  sentences.extend(ticked)
  [paragraph(sentences), referral.request]
}

fn list_sentence(answers: Answers, level: Size) -> Text? {
  list = name_or(try answers.levels[level].spread, "not given")
  "The number of {things_in_parent(answers, level)} varies: {list}."
}

fn sizes_sentence(answers: Answers, level: Size) -> Text? {
  if not division.is_unequal(answers, level) { return none }
  sizes = division.combinations(answers, level).map(field => {
    typed = answers.levels[level].shares.get(field.key) else ""
    "{field.label()} ({name_or(typed, "not given")})"
  })

  "The groups have unequal numbers of {things_in_parent(answers, level)}: {listed(sizes)}."
}

fn things_in_parent(answers: Answers, level: Size) -> Text {
  place = if level == 0 { "" } else { " in each {answers.noun(level - 1).one}" }
  "{answers.noun(level).many}{place}{counts.for_one_time(answers, level)}"
}

fn repeats_sentence(answers: Answers) -> Text? {
  times = name_or(answers.repeats.times, "several")
  followed = things_at(answers, answers.repeats.level)
  match try answers.repeats.kind {
    :once => "Each is measured once."
    :readings => "Each has {times} readings taken in a row."
    :over_time => "The same {followed} are measured on {times} occasions."
    :in_turn => "The same {followed} are measured with each treatment."
  }
}

fn fresh_sentence(answers: Answers) -> Text? {
  fresh = listed(answers.fresh_levels().map(level => answers.noun(level).many))
  if fresh.is_empty() { return none }
  match answers.repeats.scope {
    some(:whole_study) => "The {fresh} are new each time, and are counted here for the whole study."
    some(:one_time) => "The {fresh} are new each time, and are counted here for one time."
    none => "The {fresh} are new each time."
  }
}

fn treatment_sentence(answers: Answers, index: Size) -> Text {
  treatment = answers.treatments[index]
  (things, groups) = (things_at(answers, treatment.level), listed(treatment.group_names()))
  name = capitalized(answers.treatment_name(index))
  match treatment.origin {
    :assigned if answers.is_in_turn(treatment) => "{name} is given to {things} in turn: {groups}."
    :assigned => "{name} is applied to {things}: {groups}."
    :observed => "{name} is a trait of {things}: {groups}."
    :number => "{name} is a number that describes {things}."
  }
}

fn things_at(answers: Answers, choice: Size?) -> Text {
  level = answers.chosen_level(choice) else return "units"
  answers.noun(level).many
}
