import ../outputs/formula
import ../rules/advice { advise }
import ../rules/fieldwork { fieldwork, seeds }
import ../rules/reconstruct { reconstruct }
import ../rules/studies { simple }
import ./referral

test "a mixed model has the same random effects in words as in its script" {
  design = reconstruct(fieldwork(each(0..seeds)).answers)
  :analysis(plan) = advise(design) else return
  if plan.method.assumes != :grouped { return }

  [_, named] = referral.description(design, :analysis(plan))[2]
      .split_text(" effects for ")
      .list()[..]
    else panic("it names them")
  advised = reasons(design, plan).join(" ")
  var terms = List<Text>()
  for name in named.replace(" and ", ", ").replace(".", "").split_text(", ") {
    expect advised.contains(name)
    words = name.split_text(" × ").list()
    tier = plan.groupings.first_where(it => unit_noun(design.nesting, it).one == words[0])
      else panic("it's a grouping")
    columns = formula.unit_columns(design, tier) + words[1..].map(it => Text(it))
    terms.push("(1 | {columns.join(":")})")
  }

  expect terms == formula.random_effects(design, plan)
}

fn factorial(count: Int) -> F64 {
  if count < 2 { 1.0 } else { F64(count) * factorial(count - 1) }
}

// The chance of the most extreme result, if only the order of the values is used.
fn best_p_value(groups: Int, size: Int, is_matched: Bool) -> F64 {
  if groups == 1 { return 2.0 / F64(2.pow(size)) }
  arrangements = if is_matched {
    factorial(groups).pow(F64(size))
  } else {
    factorial(groups * size) / factorial(size).pow(F64(groups))
  }

  factorial(groups) / arrangements
}

test "a study of ratings or of yes and no is told if no result could be significant" {
  (scale, is_matched) = (each(Scale.rating, :yes_no), each(false, true))
  (groups, size) = (each(1..=6), each(2..=8))
  var answers = if is_matched {
    simple(scale, [size, size * groups], 1, groups: max(groups, 2))
  } else {
    simple(scale, [size * groups], 0, groups: max(groups, 2))
  }

  if groups == 1 { answers.treatments = [] }
  design = reconstruct(answers)
  :analysis(plan) = advise(design) else panic("it's supported")
  is_told = cautions(design, plan).any(it => it.contains("however large the effect"))
  if best_p_value(groups, size, is_matched) >= 0.05 { expect is_told }
  if size >= 6 { expect not is_told }
}

// This goes by the answers, and not by the design's factors.
test "any study with a method is warned about its times just if it has three or more" {
  answers = fieldwork(each(0..seeds)).answers
  design = reconstruct(answers)
  :analysis(plan) = advise(design) else return
  is_over_time = answers.repeats.kind == :over_time
  warnings = cautions(design, plan)
  expect warnings.count(it => it.contains("any two weeks to be equally alike"))
    == Int(is_over_time and answers.repeats.times != "2")
  expect warnings.count(it => it.contains("no control group"))
    == Int(is_over_time and answers.treatments.is_empty())
}
