import ../filled/checking { check_table }
import ../filled/conclusion { conclude }
import ../filled/tables { filled }
import ../rules/answers { Answers }
import ../rules/reconstruct { reconstruct }
import ../rules/studies { simple }

fn plot_of(study: Answers, outcomes: Str) -> Plot {
  design = reconstruct(study)
  :accepted(values) = check_table(design, filled(study, outcomes).text()) else panic("it fits")
  :worked(worked) = conclude(design, values) else panic("it has a result")
  plot(design, worked)
}

test "a tray's mean is bold, among its own faint measurements" {
  found = plot_of(simple(:amount, [4, 8], 0), "0 2  2 4  4 8  6 -")
  expect found.ticks == ["8.00", "6.00", "4.00", "2.00", "0"] and found.joins == ""
  expect found.groups == [
    Dots { bold: "M188 875h0M313 625h0", faint: "M172 1000h0M203 750h0M297 750h0M328 500h0" },
    Dots { bold: "M688 250h0M813 250h0", faint: "M672 500h0M703 0h0M813 250h0" },
  ]
}

test "each complete pair is joined, and the other isn't drawn" {
  found = plot_of(simple(:amount, [3, 6], 1), "0 4  99 -  2 8")
  expect found.joins == "M188 1000L688 500M313 750L813 0"
  expect found.groups[0] == Dots { bold: "M188 1000h0M313 750h0", faint: "" }
}

test "any values get an axis of a few steps that holds them" (one: F64, other: F64) {
  // A table can't have the others.
  if not one.is_finite() or not other.is_finite() { return }
  values = [one, each(other, one, one.nextafter(0.0), -one)]
  axis = axis_for(values)
  expect 2 <= axis.labels().size <= 10
  for value in values { expect axis.first <= value / axis.step <= axis.last }
}

test "the largest and the smallest numbers get a result and a plot" {
  outcomes =
    each("1.7e308 -1.7e308 1e308 1.5e308", "1.7e308 1.6e308 -1.7e308 -1e308", "5e-324 0 1e-320 0")
  expect plot_of(simple(:amount, [4], 0), outcomes).groups.size == 2
}
