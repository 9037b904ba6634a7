// Makes any run of the edits that the page offers, and keeps its own note of what was said.
import ./answers {
  Answers, Origin, RepeatKind, Scope, Treatment, max_factors, max_groups, max_levels,
}
import ./counts { Gap }
import ./reconstruct { reconstruct }
import ./studies { Study }

type Pick = Int where 0 <= it <= 3

type Action =
  | click_unequal
  | click_varies
  | add_outside
  | add_inside
  | remove_level
  | type_total(Pick)
  | put_one_in_each
  | place
  | add_treatment
  | remove_treatment
  | add_group
  | remove_group
  | choose_origin(Origin)
  | click_kept
  | repeat(RepeatKind)
  | follow
  | choose_scope(Scope)

data Step { action: Action, level: Pick, treatment: Pick }

// `unequal` has an entry for each treatment, and `varies` one for each level.
data Session { answers: Answers, unequal: List<Bool>, varies: List<Bool> }

fn Session.divides(self, index: Size, level: Size) -> Bool {
  @answers.treatments[index].origin != :number and counts.home_level(@answers, index) == level
}

fn Session.click_unequal(edit self, level: Size) {
  if counts.combinations(@answers, level).size == 1 { return }
  is_ticked = not counts.is_unequal(@answers, level)
  counts.set_unequal(edit @answers, level, is_ticked)
  for index in 0..@unequal.size {
    if @divides(index, level) { @unequal[index] = is_ticked }
  }
}

fn Session.take_step(edit self, step: Step) {
  level = Size(step.level % @answers.levels.size)
  match step.action {
    :click_unequal => @click_unequal(level)
    :click_varies => if level > 0 {
      @varies[level] = not @varies[level]
      @answers.levels[level].spread = if @varies[level] { "" } else { none }
    }
    :add_outside | :add_inside => if @varies.size < max_levels {
      position = if step.action is :add_outside { 0 } else { level + 1 }
      @answers.insert_level(position)
      @varies.insert(position, false)
    }
    :remove_level => if @varies.size > 1 {
      @answers.remove_level(level)
      _ = @varies.remove(level)
      @varies[0] = false  // The outermost things have nothing to vary by.
    }
    :type_total(pick) => @answers.levels[level].total = ["6", "12", "36", "72"][pick]
    :put_one_in_each => if level > 0 {
      @answers.levels[level - 1].total = @answers.levels[level].total
    }
    :add_treatment => if @unequal.size < max_factors {
      @answers.treatments.push(Treatment {})
      @unequal.push(false)
    }
    :repeat(kind) => @answers.repeats.kind = kind
    :follow => @answers.follow(level)
    :choose_scope(scope) => @answers.repeats.scope = scope
    else => if @unequal.size > 0 {
      @edit_treatment(step.action, step.treatment % @unequal.size, level)
    }
  }
}

fn Session.edit_treatment(edit self, action: Action, index: Size, level: Size) {
  groups = @answers.treatments[index].groups.size
  match action {
    :place => @answers.treatments[index].level = level
    :remove_treatment => {
      @answers.remove_treatment(index)
      _ = @unequal.remove(index)
    }
    :add_group if groups < max_groups => @answers.treatments[index].groups.push("")
    :remove_group if groups > 2 => @answers.remove_group(index, 0)
    :choose_origin(origin) => @answers.treatments[index].origin = origin
    :click_kept => @answers.treatments[index].is_kept = not @answers.treatments[index].is_kept
    else => {}
  }
}

// No step gives a list or a group's size, so any that the page came up with would be a guess.
fn Session.expect_no_guess(self) {
  for level, varies in @varies {
    expect (@answers.levels[level].spread is not none) == varies
    if varies { expect reconstruct(@answers) fails Gap { .. } }
    for index, is_unequal in @unequal {
      if not (is_unequal and @divides(index, level)) { continue }
      expect counts.is_unequal(@answers, level)
      expect counts.shares(@answers, level) fails Gap { .. }
      expect reconstruct(@answers) fails Gap { .. }
    }
  }
}

test "no edit makes equal what was said to be unequal" (study: Study, steps: List<Step>) {
  start = study.answers()
  var session = Session {
    unequal: start.treatments.map(_ => false),
    varies: start.levels.map(_ => false),
    answers: start,
  }

  for level in 0..study.depth { session.click_unequal(level) }
  for step in steps {
    session.take_step(step)
    session.expect_no_guess()
  }
}
