// Lays out a result's plot. Each layer is one SVG path, so 50,000 dots cost the page little.
import ../filled/conclusion { Worked }
import ../rules/design { Design }
import ../words/figures { figure }

// The plot is this many steps wide and high, and is stretched to fit.
pub const side = 1000

// The dots of one group. `faint` is empty unless the tested values are means.
pub data Dots { bold: Text, faint: Text }

// `ticks` are evenly spaced, from the top edge to the bottom one.
pub data Plot { ticks: List<Text>, groups: List<Dots>, joins: Text }

pub fn plot(design: Design, worked: Worked) -> Plot {
  axis = axis_for(worked.groups.flat_map(cells => cells.flat_map(cell => copy cell.measurements)))
  column = F64(side) / F64(worked.groups.size)
  var groups = List<Dots>(), points = List<List<Text>>()
  for group, cells in worked.groups {
    // The units are side by side in the middle of their group's column.
    width = column * 0.5 / F64(cells.size)
    var faint = "", bold = List<Text>()
    for at, cell in cells {
      middle = column * (F64(group) + 0.25) + width * (F64(at) + 0.5)
      bold.push(axis.point(middle, cell.value()))
      if not worked.plan.averages(design) { continue }
      for index, number in cell.measurements {
        share = (F64(index) + 0.5) / F64(cell.measurements.size)
        faint.add(dot(axis.point(middle + width * 0.5 * (share - 0.5), number)))
      }
    }

    groups.push(Dots { bold: bold.map(point => dot(point)).join(""), faint })
    points.push(bold)
  }

  sets = if worked.plan.method.assumes == :matched { points[0].size } else { 0 }
  joins = List.filled_by(sets, set => "M{points.map(group => copy group[set]).join("L")}").join("")
  Plot { ticks: axis.labels(), groups, joins }
}

// A line of no length has only its round ends.
fn dot(point: Str) -> Text { "M{point}h0" }

// The axis runs from `first` steps to `last` steps.
type Axis { step: F64, first: F64, last: F64 }

fn axis_for(values: [F64]) -> Axis {
  (low, high) =
    (values.min() else panic("a result has values"), values.max() else panic("so it has"))

  // Values that hardly differ get an axis that goes by their size.
  (size, quarter) = (max(low.abs(), high.abs()), high / 4.0 - low / 4.0)
  wanted = if size < 1e-290 { 1.0 } else if quarter > size * 1e-13 { quarter } else { size / 10.0 }
  power = 10.0.pow(wanted.log10().floor())
  step = power * ([1.0, 2.0, 5.0].first_where(it => it * power * 1.5 >= wanted) else 10.0)
  (first, last) = ((low / step).floor(), (high / step).ceil())
  if first < last {
    Axis { step, first, last }
  } else {
    Axis { step, first: first - 1.0, last: last + 1.0 }
  }
}

fn Axis.point(self, across: F64, value: F64) -> Text {
  down = F64(side) * (@last - value / @step) / (@last - @first)
  "{across.round().to_int_clamped(0, side)} {down.round().to_int_clamped(0, side)}"
}

fn Axis.labels(self) -> List<Text> {
  steps = (@last - @first).to_int() else panic("an axis has a few steps")
  List.filled_by(steps + 1, at => figure((@last - F64(at)) * @step, span: @step))
}
