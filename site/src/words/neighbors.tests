import ../rules/advice { advise }
import ../rules/reconstruct { reconstruct }
import ../rules/studies { Study }

test "related measurements are warned about, and no fallback takes them as independent" (
  study: Study,
) {
  design = reconstruct(study.answers())
  :analysis(plan) = advise(design) else return
  found = neighbors(design, plan)
  are_related = design.nesting.size_of(0) < design.nesting.measurements()
  expect not found.is_empty()
  expect found.any(it => it.standing == :invalid) == are_related
  expect found.all(it => it.title() != guidance.title(design, plan))
  if not plan.groupings.is_empty() {
    expect found.all(it => it.method.assumes != :independent or it.standing == :invalid)
  }
}
