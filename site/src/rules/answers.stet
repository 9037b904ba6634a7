// The questionnaire as it has been filled in so far. Everything is kept as it was typed, and a
// question that hasn't been answered is none, so that the page never has to guess.
import json { Json }
import unicode
import ./counts
import ./design { Complication, Scale }
import ./division
import ./nouns { Noun, singular }
import ./older { AnswersV1 }
import ./ordering { Sorter }

pub const max_levels = 4
pub const max_factors = 3
pub const max_groups = 6

// One kind of thing, such as the plants. `spread` lists how many are in each thing of the level
// above, and is none if they're all equal. `shares` has how many of those got each treatment, and
// is read only if the groups are unequal. `order` is how the lists in both were last read.
pub data Level is Json {
  many: Text = "",
  one: Text = "",
  total: Text = "",
  spread: Text? = none,
  shares: Map<Text, Text> = Map(),
  order: List<Sorter> = [],
}

pub type RepeatKind = once | readings | over_time | in_turn
pub RepeatKind is Json

pub type Scope = whole_study | one_time
pub Scope is Json

// `level` is the innermost one whose things were the same each time. Any inside it were new each
// time, and `scope` is what their totals are for.
pub data Repeats is Json {
  kind: RepeatKind? = none,
  times: Text = "",
  occasions: Text = "",
  level: Size? = none,
  scope: Scope? = none,
}

pub type Origin = assigned | observed | number
pub Origin is Json

// `is_kept` says that, where other treatments were taken in turn, this one never changed.
// `is_unequal` is kept here, and not with a level, since many edits change where it's counted.
pub data Treatment is Json {
  name: Text = "",
  origin: Origin = :assigned,
  groups: List<Text> = ["", ""],
  level: Size? = none,
  is_kept: Bool = false,
  is_unequal: Bool = false,
} where 2 <= groups.size <= max_groups

// The levels run from the outermost to the one that was measured.
pub data Answers {
  outcome: Text = "",
  scale: Scale? = none,
  levels: List<Level> = [Level {}],
  has_nothing_outside: Bool = false,
  repeats: Repeats = Repeats {},
  treatments: List<Treatment> = [Treatment {}],
  complications: List<Complication> = [],
} where 1 <= levels.size <= max_levels and treatments.size <= max_factors

// Answers are saved in links, as well as in the notebook.
pub Answers is Json {
  is_saved = true
  version = 2
  fn upgrade(take old: AnswersV1) -> Answers { older.upgraded(old) }
}

// A name that's left blank gets a stand-in, since names don't affect the analysis.
pub fn name_or(typed: Str, stand_in: Str) -> Text {
  name = unicode.trim(typed).words().list().join(" ")
  if name.is_empty() { stand_in } else { name }
}

pub fn Answers.noun(self, level: Size) -> Noun {
  stand_in = ["things", "groups", "clusters", "sites"][@levels.size - 1 - level]
  many = name_or(@levels[level].many, stand_in)
  Noun { one: name_or(@levels[level].one, singular(many)), many }
}

// Gives "48 plants", or "some plants" while the total is blank.
pub fn Answers.as_typed(self, level: Size) -> Text {
  "{name_or(@levels[level].total, "some")} {@noun(level).many}"
}

pub fn Answers.treatment_name(self, index: Size) -> Text {
  name_or(@treatments[index].name, "treatment {index + 1}")
}

pub fn Treatment.group_names(self) -> List<Text> {
  List.filled_by(@groups.size, group => name_or(@groups[group], "group {group + 1}"))
}

// The level that an answer names. If there's only one, it doesn't have to be named.
pub fn Answers.chosen_level(self, choice: Size?) -> Size? {
  if @levels.size == 1 { return 0 }
  level = try choice
  if level < @levels.size { level } else { none }
}

// Whether new things of this level were taken each time.
pub fn Answers.is_fresh(self, level: Size) -> Bool {
  if @repeats.kind is not some(:over_time | :in_turn) { return false }
  @chosen_level(@repeats.level) is some(followed) and level > followed
}

pub fn Answers.fresh_levels(self) -> List<Size> {
  List.filled_by(@levels.size, level => Size(level)).filter(level => @is_fresh(level))
}

// Other things are now the new ones, so what their totals are for is asked again.
pub fn Answers.follow(edit self, level: Size) {
  @repeats.level = level
  @repeats.scope = none
}

pub fn Answers.is_in_turn(self, treatment: Treatment) -> Bool {
  @repeats.kind == :in_turn and treatment.origin == :assigned and not treatment.is_kept
}

// A new level may be the one that was really treated, or followed, so those are asked again.
pub fn Answers.insert_level(edit self, position: Size) {
  // Every number that varied still does.
  claim every at, level in old @levels {
    (@levels[if at < position { at } else { at + 1 }].spread is none) == (level.spread is none)
  }

  claim @treatments.map(it => it.is_unequal) == (old @treatments).map(it => it.is_unequal)

  @levels.insert(position, Level {})
  @forget_counts_within_parent(position + 1)
  if position == 0 { @has_nothing_outside = false }
  @repeats.level = none
  for edit treatment in @treatments { treatment.level = none }
}

pub fn Answers.remove_level(edit self, position: Size) {
  // Things that are still inside something vary just if they did, so the removed list is gone.
  claim every at in 1..@levels.size {
    before = (old @levels)[if at < position { at } else { at + 1 }]
    (@levels[at].spread is none) == (before.spread is none)
  }

  claim @treatments.map(it => it.is_unequal) == (old @treatments).map(it => it.is_unequal)

  // Only the things that get a new parent are changed.
  claim @levels.size == (old @levels).size - 1
  claim every at, before in old @levels {
    if at < position {
      identical(@levels[at], before)
    } else if at == position + 1 {
      list = @levels[position].spread
      @levels[position].shares.is_empty() and (list is none or (position > 0 and list == ""))
    } else if at > position {
      identical(@levels[at - 1], before)
    }
  }

  // The same things are followed, or else that's asked again.
  claim @repeats.level == after_removal(old @repeats.level, position)
  claim if (old self).is_fresh(@levels.size) and @levels.size == 1 and @repeats.level is none {
    @repeats.kind is none
  }

  had_new_things = @is_fresh(@levels.size - 1)
    or (@repeats.kind is some(:over_time | :in_turn) and @repeats.scope is not none)
  _ = @levels.remove(position)
  @forget_counts_within_parent(position)
  if position == 0 { @has_nothing_outside = false }
  @repeats.level = after_removal(@repeats.level, position)
  for edit treatment in @treatments { treatment.level = after_removal(treatment.level, position) }

  // A lone level would be taken for the one that was gone back to.
  if had_new_things and @levels.size == 1 and @repeats.level is none {
    @repeats.kind = none
    @repeats.scope = none
  }
}

pub fn after_removal(choice: Size?, removed: Size) -> Size? {
  level = try choice
  if level == removed { none } else if level > removed { level - 1 } else { level }
}

// These things have a new parent, so their numbers are asked for again. The outermost things have
// nothing to vary by.
fn Answers.forget_counts_within_parent(edit self, position: Size) {
  if position >= @levels.size { return }
  edit level = @levels[position]
  level.spread = if position > 0 and level.spread is not none { "" } else { none }
  level.shares = Map()
}

pub fn Answers.remove_treatment(edit self, index: Size) {
  // One box speaks for all the treatments that divide a level, so it stays ticked for the others.
  if @treatments[index].is_unequal and division.divided_level(self, index) is some(level) {
    counts.set_unequal(edit self, level, true)
  }

  _ = @treatments.remove(index)
  @clear_shares()
}

pub fn Answers.remove_group(edit self, index: Size, group: Size) {
  _ = @treatments[index].groups.remove(group)
  @clear_shares()
}

// Shares are filed by the positions of treatments and groups, so a removal would hand them to the
// wrong ones.
fn Answers.clear_shares(edit self) {
  for edit level in @levels { level.shares = Map() }
}

pub fn Answers.set_complication(edit self, complication: Complication, applies: Bool) {
  @complications.retain(other => other != complication)
  if applies { @complications.push(complication) }
}
