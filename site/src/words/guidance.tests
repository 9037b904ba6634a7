import ../outputs/formula
import ../rules/advice { advise }
import ../rules/fieldwork { fieldwork, seeds }
import ../rules/reconstruct { reconstruct }
import ./referral

test "a mixed model has the same random effects in words as in its script" {
  design = reconstruct(fieldwork(each(0..seeds)).answers)
  :analysis(plan) = advise(design) else return
  if plan.method.assumes != :grouped { return }

  [_, named] = referral.description(design, :analysis(plan))[2]
      .split_text(" effects for ")
      .list()[..]
    else panic("it names them")
  advised = reasons(design, plan).join(" ")
  var terms = List<Text>()
  for name in named.replace(" and ", ", ").replace(".", "").split_text(", ") {
    expect advised.contains(name)
    words = name.split_text(" × ").list()
    tier = plan.groupings.first_where(it => unit_noun(design.nesting, it).one == words[0])
      else panic("it's a grouping")
    columns = formula.unit_columns(design, tier) + words[1..].map(it => Text(it))
    terms.push("(1 | {columns.join(":")})")
  }

  expect terms == formula.random_effects(design, plan)
}
