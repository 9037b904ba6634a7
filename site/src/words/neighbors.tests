import ../rules/advice { advise }
import ../rules/fieldwork { fieldwork, seeds }
import ../rules/reconstruct { reconstruct }
import ../rules/studies { Study }

fn expect_sound_neighbors(design: Design) {
  :analysis(plan) = advise(design) else return
  found = neighbors(design, plan)
  are_related = design.nesting.size_of(0) < design.nesting.measurements()
  expect not found.is_empty()
  expect found.any(it => it.standing == :invalid) == are_related
  expect found.all(it => it.title() != guidance.title(design, plan))
  if not plan.groupings.is_empty() {
    expect found.all(it => it.method.assumes != :independent or it.standing == :invalid)
  }
}

test "related measurements are warned about, and no fallback takes them as independent" (
  study: Study,
) {
  expect_sound_neighbors(reconstruct(study.answers()))
}

test "the same is true of uneven studies" {
  expect_sound_neighbors(reconstruct(fieldwork(each(0..seeds)).answers))
}
