// What to call a group or a method in a sentence.
import ../rules/advice { Plan }
import ../rules/design { Factor }
import ../rules/methods { Method }

// A name that's only a number needs its factor's, as in "week 2".
pub fn group_name(factor: Factor, group: Size) -> Text {
  name = factor.groups[group]
  if name.to_float() is none { name } else { "{factor.name} {name}" }
}

// Gives "Welch’s t test" or "the paired t test".
pub fn method_name(plan: Plan) -> Text {
  title = plan.method.title
  if is_possessive(plan.method) { title } else { "the {title}" }
}

pub fn is_possessive(method: Method) -> Bool { method.title.contains("’s ") }
