// Each change to the answers that can move a treatment, a list or a group's size. The page's
// handlers only say which one was made, so the claims and the tests are about the code that it
// runs.
import ./answers { Answers, Level, Origin, RepeatKind, Scope, Treatment }
import ./counts
import ./division
import ./ordering { Sorter }

pub type Edit =
  | add_level(position: Size)
  | remove_level(level: Size)
  | tick_nothing_outside(Bool)
  | type_total(level: Size, typed: Text)
  | tick_varies(level: Size, is_ticked: Bool)
  | type_list(level: Size, typed: Text)
  | confirm_order(level: Size)
  | repeat(RepeatKind)
  | follow(level: Size)
  | choose_scope(Scope)
  | add_treatment
  | remove_treatment(index: Size)
  | choose_origin(index: Size, origin: Origin)
  | keep(index: Size, is_kept: Bool)
  | place(index: Size, level: Size)
  | add_group(index: Size)
  | remove_group(index: Size, group: Size)
  | tick_unequal(level: Size, is_ticked: Bool)
  | type_size(level: Size, key: Text, typed: Text)

// Where a level is after an edit, or none if it was removed.
spec fn level_after(change: Edit, level: Int) -> Int? {
  match change {
    :add_level(position) if position <= level => level + 1
    :remove_level(removed) if removed == level => none
    :remove_level(removed) if removed < level => level - 1
    else => level
  }
}

spec fn treatment_after(change: Edit, index: Int) -> Int? {
  match change {
    :remove_treatment(removed) if removed == index => none
    :remove_treatment(removed) if removed < index => index - 1
    else => index
  }
}

spec fn gets_new_parent(change: Edit, level: Int) -> Bool {
  match change {
    :add_level(position) => position == level
    :remove_level(removed) => removed + 1 == level
    else => false
  }
}

pub fn apply(edit answers: Answers, change: Edit) {
  // A treatment stays unequal until it's removed, or the box of the level that it divides is
  // unticked.
  claim every index, treatment in (old answers).treatments {
    if treatment.is_unequal and treatment_after(change, index) is some(now) {
      answers.treatments[now].is_unequal
        or (change is :tick_unequal(level, false)
          and division.divided_level(old answers, index) == level)
    }
  }

  // A list stays with its things until its own box or field is changed. If they get a new parent
  // it's emptied, and they still vary unless they're now the outermost.
  claim every level, things in (old answers).levels {
    is_its_own = change is :tick_varies(edited, _) | :type_list(edited, _) and edited == level
    if not is_its_own and level_after(change, level) is some(now) {
      list = answers.levels[now].spread
      if not gets_new_parent(change, level) {
        list == things.spread
      } else if now > 0 and things.spread is not none {
        list == ""
      } else {
        list is none
      }
    }
  }

  // No size is handed to other things or other groups. Each was just typed, or else was there
  // before, and its things, their parent and its groups are what they were.
  claim every level, things in (old answers).levels {
    if level_after(change, level) is some(now) {
      every key, typed in answers.levels[now].shares {
        change == :type_size(level, key, typed)
          or (things.shares.get(key) == typed
            and not gets_new_parent(change, level)
            and change is not :remove_treatment(_) | :remove_group(_, _))
      }
    }
  }

  // Things that were new each time never become ones that were gone back to, unless that's what was
  // just said. They stay new, or else it's asked again.
  claim every level in 0..(old answers).levels.size {
    if (old answers).is_fresh(level) and level_after(change, level) is some(now) {
      change is :repeat(_) | :follow(_)
        or answers.repeats.kind is none
        or if answers.chosen_level(answers.repeats.level) is some(followed) { followed < now }
    }
  }

  // A new level takes nothing from its neighbors.
  claim if change is :add_level(position) {
    answers.levels[position].spread is none and answers.levels[position].shares.is_empty()
  }

  // Only a removal changes which group is at a position.
  claim if change is not :remove_treatment(_) | :remove_group(_, _) {
    every index, before in (old answers).treatments {
      now = answers.treatments[index]
      now.name == before.name and before.groups.is_prefix_of(now.groups)
    }
  }

  // To tick a level's box, or type a size under it, marks each treatment that divides that level.
  claim if change is :tick_unequal(level, true) | :type_size(level, _, _) {
    every index in 0..(old answers).treatments.size {
      if division.divided_level(old answers, index) == level {
        answers.treatments[index].is_unequal
      }
    }
  }

  orders = List.filled_by(answers.levels.size, level => ordering.listed_order(answers, level))
  match change {
    :add_level(position) => insert_level(edit answers, position)
    :remove_level(level) => remove_level(edit answers, level)
    :tick_nothing_outside(is_ticked) => answers.has_nothing_outside = is_ticked
    :type_total(level, typed) => answers.levels[level].total = typed
    :tick_varies(level, is_ticked) => answers.levels[level].spread = if is_ticked {
      ""
    } else {
      none
    }
    :type_list(level, typed) => answers.levels[level].spread = typed
    :confirm_order(_) => {}
    :repeat(kind) => answers.repeats.kind = kind
    :follow(level) => follow(edit answers, level)
    :choose_scope(scope) => answers.repeats.scope = scope
    :add_treatment => answers.treatments.push(Treatment {})
    :remove_treatment(index) => remove_treatment(edit answers, index)
    :choose_origin(index, origin) => answers.treatments[index].origin = origin
    :keep(index, is_kept) => answers.treatments[index].is_kept = is_kept
    :place(index, level) => answers.treatments[index].level = level
    :add_group(index) => answers.treatments[index].groups.push("")
    :remove_group(index, group) => remove_group(edit answers, index, group)
    :tick_unequal(level, is_ticked) => set_unequal(edit answers, level, is_ticked)
    :type_size(level, key, typed) => set_share(edit answers, level, key, typed)
  }

  keep_orders(edit answers, orders, change)
}

// A new level may be the one that was really treated, or followed, so those are asked again.
fn insert_level(edit answers: Answers, position: Size) {
  // Every number that varied still does.
  claim every at, level in (old answers).levels {
    (answers.levels[if at < position { at } else { at + 1 }].spread is none)
      == (level.spread is none)
  }

  claim answers.treatments.map(it => it.is_unequal)
    == (old answers).treatments.map(it => it.is_unequal)

  answers.levels.insert(position, Level {})
  forget_counts_within_parent(edit answers, position + 1)
  if position == 0 { answers.has_nothing_outside = false }
  answers.repeats.level = none
  for edit treatment in answers.treatments { treatment.level = none }
}

fn remove_level(edit answers: Answers, position: Size) {
  // Things that are still inside something vary just if they did, so the removed list is gone.
  claim every at in 1..answers.levels.size {
    before = (old answers).levels[if at < position { at } else { at + 1 }]
    (answers.levels[at].spread is none) == (before.spread is none)
  }

  claim answers.treatments.map(it => it.is_unequal)
    == (old answers).treatments.map(it => it.is_unequal)

  // Only the things that get a new parent are changed.
  claim answers.levels.size == (old answers).levels.size - 1
  claim every at, before in (old answers).levels {
    if at < position {
      identical(answers.levels[at], before)
    } else if at == position + 1 {
      list = answers.levels[position].spread
      answers.levels[position].shares.is_empty() and (list is none or (position > 0 and list == ""))
    } else if at > position {
      identical(answers.levels[at - 1], before)
    }
  }

  // The same things are followed, or else that's asked again.
  claim answers.repeats.level == after_removal((old answers).repeats.level, position)
  claim if (old answers).is_fresh(answers.levels.size)
      and answers.levels.size == 1
      and answers.repeats.level is none {
    answers.repeats.kind is none
  }

  // Adding a level forgets which things were followed, and then none counts as new. But the page
  // only asks for a scope when some are, so that answer still shows that there were some.
  had_new_things = answers.is_fresh(answers.levels.size - 1)
    or (answers.repeats.kind is some(:over_time | :in_turn) and answers.repeats.scope is not none)
  _ = answers.levels.remove(position)
  forget_counts_within_parent(edit answers, position)
  if position == 0 { answers.has_nothing_outside = false }
  answers.repeats.level = after_removal(answers.repeats.level, position)
  for edit treatment in answers.treatments {
    treatment.level = after_removal(treatment.level, position)
  }

  // A lone level would be taken for the one that was gone back to.
  if had_new_things and answers.levels.size == 1 and answers.repeats.level is none {
    answers.repeats.kind = none
    answers.repeats.scope = none
  }
}

fn after_removal(choice: Size?, removed: Size) -> Size? {
  level = try choice
  if level == removed { none } else if level > removed { level - 1 } else { level }
}

// These things have a new parent, so their numbers are asked for again. The outermost things have
// nothing to vary by.
fn forget_counts_within_parent(edit answers: Answers, position: Size) {
  if position >= answers.levels.size { return }
  edit level = answers.levels[position]
  level.spread = if position > 0 and level.spread is not none { "" } else { none }
  level.shares = Map()
}

// Other things are now the new ones, so what their totals are for is asked again.
fn follow(edit answers: Answers, level: Size) {
  answers.repeats.level = level
  answers.repeats.scope = none
}

fn remove_treatment(edit answers: Answers, index: Size) {
  // One box speaks for all the treatments that divide a level, so it stays ticked for the others.
  if answers.treatments[index].is_unequal
      and division.divided_level(answers, index) is some(level) {
    set_unequal(edit answers, level, true)
  }

  _ = answers.treatments.remove(index)
  clear_shares(edit answers)
}

fn remove_group(edit answers: Answers, index: Size, group: Size) {
  _ = answers.treatments[index].groups.remove(group)
  clear_shares(edit answers)
}

// Shares are filed by the positions of treatments and groups, so a removal would hand them to the
// wrong ones.
fn clear_shares(edit answers: Answers) {
  for edit level in answers.levels { level.shares = Map() }
}

fn set_unequal(edit answers: Answers, level: Size, applies: Bool) {
  treatments = division.dividing(answers, level)
  mark(edit answers, treatments, applies)
  if not applies { drop_shares(edit answers, treatments) }
}

// To give a group's size is to say that the groups are unequal, even if the page ticked the box.
pub fn set_share(edit answers: Answers, level: Size, key: Str, typed: Str) {
  (treatments, fields) = (division.dividing(answers, level), division.combinations(answers, level))
  var kept = copy answers.levels[level].shares
  kept.retain((other, _) => fields.any(field => field.key == other))
  kept[key] = typed
  mark(edit answers, treatments, true)

  // Sizes that they had at another level, or with other treatments, are now out of date.
  drop_shares(edit answers, treatments)
  answers.levels[level].shares = kept
}

fn mark(edit answers: Answers, treatments: [Size], applies: Bool) {
  claim identical(answers.levels, (old answers).levels)
  claim answers.treatments.size == (old answers).treatments.size
  claim every index, before in (old answers).treatments {
    is_unequal = if treatments.has(index) { applies } else { before.is_unequal }
    answers.treatments[index] == Treatment { ..before, is_unequal }
  }

  for index in treatments { answers.treatments[index].is_unequal = applies }
}

// Drops these treatments' sizes, at every level where they've been counted.
fn drop_shares(edit answers: Answers, treatments: [Size]) {
  claim identical(answers.treatments, (old answers).treatments)
  claim answers.levels.size == (old answers).levels.size
  claim every level, before in (old answers).levels {
    answers.levels[level].spread == before.spread
      and every key, typed in answers.levels[level].shares { before.shares.get(key) == typed }
  }

  for edit level in answers.levels {
    level.shares.retain((key, _) => not treatments.any(index => division.is_key_for(key, index)))
  }
}

// Has each level remember the order that its lists were in before the change.
fn keep_orders(edit answers: Answers, take orders: List<List<Sorter>>, change: Edit) {
  claim identical(answers.treatments, (old answers).treatments)
  claim answers.repeats == (old answers).repeats
  claim answers.levels.size == (old answers).levels.size
  claim every level, before in (old answers).levels {
    now = answers.levels[level]
    now.spread == before.spread and identical(now.shares, before.shares)
  }

  match change {
    :add_level(position) => orders.insert(position, [])
    :remove_level(level) => _ = orders.remove(level)
    :remove_treatment(index) => for edit order in orders {
      for edit sorter in order { sorter.treatment = after_removal(sorter.treatment, index) }
    }
    :confirm_order(level) => orders[level] = ordering.order(answers, level)
    else => {}
  }

  for level, order in orders { answers.levels[level].order = order }
}
