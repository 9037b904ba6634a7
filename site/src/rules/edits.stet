// Each change to the answers that can move a treatment, a list or a group's size. The page's
// handlers only say which one was made, so the claims and the tests are about the code that it
// runs.
import ./answers { Answers, Origin, RepeatKind, Scope, Treatment }
import ./counts

pub type Edit =
  | add_level(position: Size)
  | remove_level(level: Size)
  | tick_nothing_outside(Bool)
  | type_total(level: Size, typed: Text)
  | tick_varies(level: Size, is_ticked: Bool)
  | type_list(level: Size, typed: Text)
  | repeat(RepeatKind)
  | follow(level: Size)
  | choose_scope(Scope)
  | add_treatment
  | remove_treatment(index: Size)
  | choose_origin(index: Size, origin: Origin)
  | keep(index: Size, is_kept: Bool)
  | place(index: Size, level: Size)
  | add_group(index: Size)
  | remove_group(index: Size, group: Size)
  | tick_unequal(level: Size, is_ticked: Bool)
  | type_size(level: Size, key: Text, typed: Text)

pub fn apply(edit answers: Answers, change: Edit) {
  match change {
    :add_level(position) => answers.insert_level(position)
    :remove_level(level) => answers.remove_level(level)
    :tick_nothing_outside(is_ticked) => answers.has_nothing_outside = is_ticked
    :type_total(level, typed) => answers.levels[level].total = typed
    :tick_varies(level, is_ticked) => answers.levels[level].spread = if is_ticked {
      ""
    } else {
      none
    }
    :type_list(level, typed) => answers.levels[level].spread = typed
    :repeat(kind) => answers.repeats.kind = kind
    :follow(level) => answers.follow(level)
    :choose_scope(scope) => answers.repeats.scope = scope
    :add_treatment => answers.treatments.push(Treatment {})
    :remove_treatment(index) => answers.remove_treatment(index)
    :choose_origin(index, origin) => answers.treatments[index].origin = origin
    :keep(index, is_kept) => answers.treatments[index].is_kept = is_kept
    :place(index, level) => answers.treatments[index].level = level
    :add_group(index) => answers.treatments[index].groups.push("")
    :remove_group(index, group) => answers.remove_group(index, group)
    :tick_unequal(level, is_ticked) => counts.set_unequal(edit answers, level, is_ticked)
    :type_size(level, key, typed) => counts.set_share(edit answers, level, key, typed)
  }
}
