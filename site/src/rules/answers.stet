// The questionnaire as it has been filled in so far. Everything is kept as it was typed, and a
// question that hasn't been answered is none, so that the page never has to guess. edits.stet has
// the changes in which one answer affects another.
import json { Json }
import unicode
import ./design { Complication, Scale }
import ./nouns { Noun, singular }
import ./older { AnswersV1 }
import ./ordering { Sorter }

pub const max_levels = 4
pub const max_factors = 3
pub const max_groups = 6

// One kind of thing, such as the plants. `spread` lists how many are in each thing of the level
// above, and is none if they're all equal. `shares` has how many of those got each treatment, and
// is read only if the groups are unequal. `order` is how the lists in both were last read.
pub data Level is Json {
  many: Text = "",
  one: Text = "",
  total: Text = "",
  spread: Text? = none,
  shares: Map<Text, Text> = Map(),
  order: List<Sorter> = [],
}

pub type RepeatKind = once | readings | over_time | in_turn
pub RepeatKind is Json

pub type Scope = whole_study | one_time
pub Scope is Json

// `level` is the innermost one whose things were the same each time. Any inside it were new each
// time, and `scope` is what their totals are for.
pub data Repeats is Json {
  kind: RepeatKind? = none,
  times: Text = "",
  occasions: Text = "",
  level: Size? = none,
  scope: Scope? = none,
}

pub type Origin = assigned | observed | number
pub Origin is Json

// `is_kept` says that, where other treatments were taken in turn, this one never changed.
// `is_unequal` is kept here, and not with a level, since many edits change where it's counted.
pub data Treatment is Json {
  name: Text = "",
  origin: Origin = :assigned,
  groups: List<Text> = ["", ""],
  level: Size? = none,
  is_kept: Bool = false,
  is_unequal: Bool = false,
} where 2 <= groups.size <= max_groups

// The levels run from the outermost to the one that was measured.
pub data Answers {
  outcome: Text = "",
  scale: Scale? = none,
  levels: List<Level> = [Level {}],
  has_nothing_outside: Bool = false,
  repeats: Repeats = Repeats {},
  treatments: List<Treatment> = [Treatment {}],
  complications: List<Complication> = [],
} where 1 <= levels.size <= max_levels and treatments.size <= max_factors

// Answers are saved in links, as well as in the notebook.
pub Answers is Json {
  is_saved = true
  version = 2
  fn upgrade(take old: AnswersV1) -> Answers { older.upgraded(old) }
}

// A name that's left blank gets a stand-in, since names don't affect the analysis.
pub fn name_or(typed: Str, stand_in: Str) -> Text {
  name = unicode.trim(typed).words().list().join(" ")
  if name.is_empty() { stand_in } else { name }
}

pub fn Answers.noun(self, level: Size) -> Noun {
  stand_in = ["things", "groups", "clusters", "sites"][@levels.size - 1 - level]
  many = name_or(@levels[level].many, stand_in)
  Noun { one: name_or(@levels[level].one, singular(many)), many }
}

// Gives "48 plants", or "some plants" while the total is blank.
pub fn Answers.as_typed(self, level: Size) -> Text {
  "{name_or(@levels[level].total, "some")} {@noun(level).many}"
}

pub fn Answers.treatment_name(self, index: Size) -> Text {
  name_or(@treatments[index].name, "treatment {index + 1}")
}

pub fn Treatment.group_names(self) -> List<Text> {
  List.filled_by(@groups.size, group => name_or(@groups[group], "group {group + 1}"))
}

// The level that an answer names. If there's only one, it doesn't have to be named.
pub fn Answers.chosen_level(self, choice: Size?) -> Size? {
  if @levels.size == 1 { return 0 }
  level = try choice
  if level < @levels.size { level } else { none }
}

// Whether new things of this level were taken each time.
pub fn Answers.is_fresh(self, level: Size) -> Bool {
  if @repeats.kind is not some(:over_time | :in_turn) { return false }
  @chosen_level(@repeats.level) is some(followed) and level > followed
}

pub fn Answers.fresh_levels(self) -> List<Size> {
  List.filled_by(@levels.size, level => Size(level)).filter(level => @is_fresh(level))
}

pub fn Answers.is_in_turn(self, treatment: Treatment) -> Bool {
  @repeats.kind == :in_turn and treatment.origin == :assigned and not treatment.is_kept
}

pub fn Answers.set_complication(edit self, complication: Complication, applies: Bool) {
  @complications.retain(other => other != complication)
  if applies { @complications.push(complication) }
}
