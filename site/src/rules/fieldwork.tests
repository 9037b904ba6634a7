// Makes up a study thing by thing, and then answers the questions as its owner would. So what the
// page should say is known by counting rows, with none of the page's own arithmetic.
import random
import ./answers {
  Answers, Origin, RepeatKind, Repeats, Scope, Treatment, max_factors, max_groups, max_levels,
}
import ./design { Scale }
import ./division
import ./edits
import ./examples

pub const seeds = 1000

// Past this many rows, a level gets as few things as it can, which keeps the tests quick.
const comfortable_rows = 400

// One measurement. `things` has the number of its tray, its plant and so on, and `groups` has its
// group for each treatment that has any.
pub data Row { things: List<Int> = [], time: Int = 0, groups: Map<Size, Text> = Map() }

pub data Fieldwork { answers: Answers, rows: List<Row> }

// How many different things of this level have a row in this group of a treatment.
pub fn Fieldwork.things_in(self, level: Size, treatment: Size, group: Str) -> Size {
  Set.of(@rows.filter(row => row.groups[treatment] == group).map(row => row.things[level])).size
}

pub fn Fieldwork.things_at(self, level: Size) -> Size {
  Set.of(@rows.map(row => row.things[level])).size
}

pub fn fieldwork(seed: Int) -> Fieldwork {
  var dice = random.new(seed)
  var answers = outline(edit dice)
  occasions = occasions_of(answers)

  var rows: List<Row> = [Row {}], sizes = List<List<List<Int>>>()
  for level in 0..answers.levels.size {
    kinds = kinds_at(answers, level)
    room = comfortable_rows / (rows.size * kinds.size * occasions.size)
    most = min(room, if level == 0 { 12 } else { 3 })
    sizes.push(draw_sizes(edit dice, rows.size, kinds.size, max(most, 1)))
    rows = things_inside(rows, kinds, sizes[level])
  }

  for level, drawn in sizes { type_total(edit answers, level, drawn, occasions.size) }
  for level, drawn in sizes { type_sizes(edit answers, level, drawn) }
  name_inner_things(edit dice, edit answers)
  Fieldwork { rows: measured(answers, rows, occasions), answers }
}

// All of the answers but the numbers of things. Half have one treatment, as a matched study does.
fn outline(edit dice: random.Rng) -> Answers {
  depth = 1 + dice.below(max_levels)
  followed = dice.below(depth)
  var answers = Answers {
    scale: if dice.below(3) == 0 { Scale.amount } else { Scale.all[dice.below(Scale.all.size)] },
    levels: List.filled_by(
      depth,
      at => examples.level(0, ["trays", "pots", "plants", "leaves"][at]),
    ),
    has_nothing_outside: true,
    repeats: Repeats {
      kind: RepeatKind.all[dice.below(RepeatKind.all.size)],
      times: "{[2, 2, 3, 4, 5, 7, 12, 13][dice.below(8)]}",
      occasions: "weeks",
      level: followed,
      scope: Scope.all[dice.below(2)],
    },
    treatments: [],
  }

  count = if dice.below(2) == 0 { 1 } else { dice.below(max_factors + 1) }
  for index in 0..count {
    (name, level) = (["heat", "water", "soil"][index], dice.below(depth))
    groups = if dice.below(2) == 0 { 2 } else { 2 + dice.below(max_groups - 1) }
    answers.treatments.push(Treatment {
      name,
      origin: [Origin.assigned, :assigned, :assigned, :observed, :number][dice.below(5)],
      groups: List.filled_by(groups, group => "{name} {group + 1}"),
      level,
      is_kept: dice.below(4) == 0 or level > followed,
    })
  }

  if answers.repeats.kind == :in_turn and not answers.treatments.any(it => changes(answers, it)) {
    answers.repeats.kind = :over_time
  }

  answers
}

pub fn changes(answers: Answers, treatment: Treatment) -> Bool {
  answers.repeats.kind == :in_turn and treatment.origin == :assigned and not treatment.is_kept
}

fn is_new_each_time(answers: Answers, level: Size) -> Bool {
  answers.repeats.kind is some(:over_time | :in_turn)
    and answers.repeats.level is some(followed)
    and level > followed
}

// Every way to take one group from each chosen treatment, in the order of the drawing.
fn crossed(answers: Answers, is_chosen: fn(Treatment) -> Bool) -> List<Map<Size, Text>> {
  var kinds: List<Map<Size, Text>> = [Map()]
  for index, treatment in answers.treatments {
    if treatment.origin == :number or not is_chosen(treatment) { continue }
    kinds = kinds.flat_map(
      kind => treatment.groups.map(group => merged(kind, Map.of([group], it => (index, it))))
    )
  }

  kinds
}

fn merged(take groups: Map<Size, Text>, more: Map<Size, Text>) -> Map<Size, Text> {
  for index, group in more { groups[index] = group }
  groups
}

fn kinds_at(answers: Answers, level: Size) -> List<Map<Size, Text>> {
  crossed(answers, it => it.level == level and not changes(answers, it))
}

// For each time that things were measured, the groups that they took in turn then.
fn occasions_of(answers: Answers) -> List<Map<Size, Text>> {
  if answers.repeats.kind is some(:once | :in_turn) {
    return crossed(answers, it => changes(answers, it))
  }

  List.filled(answers.repeats.times.to_int() else panic("it's a number"), Map<Size, Text>())
}

// How many things of each kind each parent gets. No parent is left empty.
fn draw_sizes(edit dice: random.Rng, parents: Size, kinds: Size, most: Int) -> List<List<Int>> {
  (style, copies) = (dice.below(8), 1 + dice.below(most))
  var usual = List.filled_by(kinds, _ => 1 + dice.below(most)), sizes = List<List<Int>>()
  for parent in 0..parents {
    if style == 5 { dice.shuffle(edit usual) }
    sizes.push(match style {
      0 | 1 if parents > 1 => List.filled(kinds, 1)
      0..=2 => List.filled(kinds, copies)
      3 => List.filled(kinds, 1 + dice.below(most))
      4 | 5 => usual
      6 if parent > 0 => List.filled_by(kinds, kind => dice.below(most + 1) + Int(kind == 0))
      else => List.filled_by(kinds, _ => 1 + dice.below(most))
    })
  }

  sizes
}

fn things_inside(parents: [Row], kinds: [Map<Size, Text>], sizes: [List<Int>]) -> List<Row> {
  var rows = List<Row>()
  for at, parent in parents {
    for kind, groups in kinds {
      for _ in 0..sizes[at][kind] {
        number = rows.size + 1
        rows.push(Row { things: parent.things + [number], groups: merged(parent.groups, groups) })
      }
    }
  }

  rows
}

// Things that are new each time go on from the last number that was used.
fn measured(answers: Answers, once: [Row], occasions: [Map<Size, Text>]) -> List<Row> {
  last = once[once.size - 1].things
  var rows = List<Row>()
  for time, groups in occasions {
    for row in once {
      things = List.filled_by(last.size, level => {
        row.things[level] + if is_new_each_time(answers, level) { time * last[level] } else { 0 }
      })

      rows.push(Row { things, time, groups: merged(row.groups, groups) })
    }
  }

  rows
}

fn type_total(edit answers: Answers, level: Size, sizes: [List<Int>], times: Int) {
  held = sizes.map(row => row.sum())
  is_for_all = is_new_each_time(answers, level) and answers.repeats.scope == :whole_study
  answers.levels[level].total = (held.sum() * if is_for_all { times } else { 1 }).with_commas()
  if not are_equal(held) { answers.levels[level].spread = as_list(held) }
}

// Each size goes in the field that has its groups' names.
fn type_sizes(edit answers: Answers, level: Size, sizes: [List<Int>]) {
  if sizes.all(row => are_equal(row)) { return }
  fields = division.combinations(answers, level)
  for kind, groups in kinds_at(answers, level) {
    label = groups.values().join(" + ")
    field = fields.first_where(it => it.label() == label) else panic("the page asks for it")
    edits.set_share(edit answers, level, field.key, as_list(sizes.map(row => row[kind])))
  }
}

// Where each pot has one plant, the owner may well say that she treated the plants.
fn name_inner_things(edit dice: random.Rng, edit answers: Answers) {
  for level in 1..answers.levels.size {
    is_alone = answers.levels[level].total == answers.levels[level - 1].total
      and is_new_each_time(answers, level) == is_new_each_time(answers, level - 1)
    for edit treatment in answers.treatments {
      if is_alone and treatment.level == level - 1 and dice.below(2) == 0 {
        treatment.level = level
      }
    }
  }
}

fn are_equal(numbers: [Int]) -> Bool { numbers.all(it => it == numbers[0]) }

fn as_list(numbers: [Int]) -> Text {
  if are_equal(numbers) { "{numbers[0]}" } else { numbers.map(it => "{it}").join(", ") }
}

test "the made-up studies reach the page's limits, and have each kind of typed number" {
  all = List.filled_by(seeds, seed => fieldwork(seed).answers)
  expect all.any(it => it.levels.size == 4 and it.treatments.size == 3)
  expect all.any(it => it.treatments.any(treatment => treatment.groups.size == 6))
  expect all.any(it => it.treatments.count(treatment => changes(it, treatment)) > 1)
  for scope in Scope.all {
    fresh = all
      .filter(it => it.repeats.scope == scope)
      .flat_map(it => it.fresh_levels().map(level => it.levels[level]))
    expect fresh.any(level => level.spread is not none)
    expect fresh.any(level => level.shares.any((_, typed) => typed.has(',')))
  }
}
