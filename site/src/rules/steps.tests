// Runs of edits for other tests to share. A step is what someone sets out to do, and is turned into
// the edits that suit her answers so far.
import random
import ./answers {
  Answers, Origin, RepeatKind, Repeats, Scope, max_factors, max_groups, max_levels,
}
import ./counts
import ./division
import ./edits { Edit, apply }
import ./reconstruct { progress }
import ./studies { simple }

pub type Pick = Int where 0 <= it <= 11

pub type Action =
  | click_unequal
  | type_sizes
  | type_one_size
  | click_varies
  | type_list
  | add_outside
  | add_inside
  | remove_level
  | type_total
  | put_one_in_each
  | place
  | add_treatment
  | remove_treatment
  | add_group
  | remove_group
  | choose_origin
  | click_kept
  | repeat
  | follow
  | choose_scope
  | fill_blanks

pub data Step { action: Action, level: Pick, treatment: Pick = 0, choice: Pick = 0 }

// Random steps soon leave a question open, so these often stop to answer, and get results.
pub fn long_run(seed: Int) -> (Answers, List<Step>) {
  var dice = random.new(seed), start = simple(:amount, [6, 36], dice.below(2), groups: 3)
  start.repeats = Repeats { kind: RepeatKind.all[seed % 4], times: "2", level: 0, scope: :one_time }
  actions = Action.all + List.filled(6, Action.fill_blanks) + List.filled(6, Action.type_sizes)
  run = List.filled_by(40, _ => Step {
    action: actions[dice.below(actions.size)],
    level: dice.below(12),
    treatment: dice.below(12),
    choice: dice.below(12),
  })

  (start, run)
}

pub fn edits_for(answers: Answers, step: Step) -> List<Edit> {
  (depth, treatments) = (answers.levels.size, answers.treatments.size)
  level = Size(step.level % depth)
  has_box = division.combinations(answers, level).size > 1
  match step.action {
    :click_unequal if has_box => [:tick_unequal(level, not division.is_unequal(answers, level))]
    :type_sizes if has_box => uneven_sizes(answers, level, step.choice)
    :type_one_size if has_box => [uneven_sizes(answers, level, step.choice)[step.treatment % 2]]
    :click_varies if level > 0 => [:tick_varies(level, answers.levels[level].spread is none)]
    :type_list if level > 0 => [:type_list(level, uneven_list(answers, level, step.choice))]
    :add_outside if depth < max_levels => [:add_level(0)]
    :add_inside if depth < max_levels => [:add_level(level + 1)]
    :remove_level if depth > 1 => [:remove_level(level)]
    :type_total => [:type_total(level, ["6", "12", "36", "72"][step.choice % 4])]
    :put_one_in_each if level > 0 => [:type_total(level - 1, answers.levels[level].total)]
    :add_treatment if treatments < max_factors => [:add_treatment]
    :repeat => [:repeat(RepeatKind.all[step.choice % 4])]
    :follow => [:follow(level)]
    :choose_scope => [:choose_scope(Scope.all[step.choice % 2])]
    :fill_blanks if progress(answers) is :unfinished(gap) and gap.reordered is some(listed) => [
      :confirm_order(listed),
    ]
    :fill_blanks => blanks_filled(answers, level)
    else => if treatments > 0 { treatment_edits(answers, step, level) } else { [] }
  }
}

fn treatment_edits(answers: Answers, step: Step, level: Size) -> List<Edit> {
  index = Size(step.treatment % answers.treatments.size)
  treatment = answers.treatments[index]
  groups = treatment.groups.size
  match step.action {
    :place => [:place(index, level)]
    :remove_treatment => [:remove_treatment(index)]
    :add_group if groups < max_groups => [:add_group(index)]
    :remove_group if groups > 2 => [:remove_group(index, step.choice % groups)]
    :choose_origin => [:choose_origin(index, Origin.all[step.choice % 3])]
    :click_kept => [:keep(index, not treatment.is_kept)]
    else => []
  }
}

// Answers all that's open, apart from lists and sizes.
fn blanks_filled(answers: Answers, level: Size) -> List<Edit> {
  var edits: List<Edit> = [:tick_nothing_outside(true)], parents = 3
  for at, things in answers.levels {
    typed = things.total.to_int() else 0
    parents = if typed > 0 and typed % parents == 0 { typed } else { parents * 2 }
    if parents != typed { edits.push(:type_total(at, "{parents}")) }
  }

  for index, treatment in answers.treatments {
    if treatment.level is none { edits.push(:place(index, level)) }
    if answers.is_fresh(treatment.level else level) { edits.push(:keep(index, true)) }
  }

  if answers.repeats.kind == :in_turn and not answers.treatments.any(it => answers.is_in_turn(it)) {
    edits.push(:repeat(:over_time))
  }

  if answers.repeats.kind is none { edits.push(:repeat(:once)) }
  if answers.repeats.level is none { edits.push(:follow(level)) }
  edits + [Edit.choose_scope(answers.repeats.scope else :one_time)]
}

fn uneven_list(answers: Answers, level: Size, seed: Int) -> Text {
  total = counts.total(answers, level) catch _ { return "1 2" }
  parents = counts.total(answers, level - 1) catch _ { return "1 2" }
  scattered(total, parents, seed).map(it => "{it}").join(" ")
}

fn uneven_sizes(answers: Answers, level: Size, seed: Int) -> List<Edit> {
  fields = division.combinations(answers, level)
  held = counts.spread(answers, level) catch _ { [5] }
  rows = List.filled_by(held.size, parent => scattered(held[parent], fields.size, seed + parent))
  List.filled_by(fields.size, at => {
    Edit.type_size(level, fields[at].key, rows.map(row => "{row[at]}").join(" "))
  })
}

// Gives each part one thing while they last, and the rest at random.
fn scattered(total: Size, parts: Size, seed: Int) -> List<Int> {
  var dice = random.new(seed), sizes = List.filled(parts, 0)
  for thing in 0..total {
    sizes[if thing < parts { thing } else { dice.below(parts) }] += 1
  }

  sizes
}

test "long runs often get a result from lists and from sizes" {
  var with_lists = 0, with_sizes = 0
  for seed in 0..100 {
    var (answers, run) = long_run(seed)
    for step in run {
      for change in edits_for(answers, step) { apply(edit answers, change) }
      if progress(answers) is :unfinished(_) { continue }
      with_lists += Int(answers.levels.any(it => it.spread is not none))
      with_sizes += Int(answers.levels.any(it => it.shares.size > 0))
    }
  }

  expect with_lists >= 50 and with_sizes >= 400
}
