// What the drawing of a design shows. A large study is thinned, and says how much was left out.
import ../rules/design { Design, Factor, combination_count, combination_of }
import ../rules/nouns { capitalized }

const max_dots = 400
const max_boxes = 24
const max_boxes_in_parent = 12
const max_dots_in_run = 60
const hues = 8

// How a group is shown. No two groups of a study have the same letter.
pub data Mark { name: Text, letter: Text, hue: Size }

pub fn mark(design: Design, factor_index: Size, group: Size) -> Mark {
  earlier = design.factors[..factor_index].filter(factor => factor.has_named_groups())
  number = earlier.sum(factor => factor.groups.size) + group
  letter = "ABCDEFGHIJKLMNOPQRSTUVWXYZ"[number..number + 1]
  Mark { name: design.factors[factor_index].groups[group], letter, hue: number % hues }
}

// A box for a unit that holds others, a dot for a measurement, or a count of units like the last.
pub type Shape = box(List<Figure>) | dot | more(Size)

pub data Figure { label: Text, marks: List<Mark>, is_repeat: Bool, shape: Shape }

pub fn picture(design: Design) -> List<Figure> { figures(design, quotas(design), 0, 0) }

// The figures for the units of `tier` that are in this parent.
fn figures(design: Design, quota: [Size], tier: Size, parent: Size) -> List<Figure> {
  is_repeat = design.nesting.tiers[tier].kind != :things
  var drawn = List<Figure>()
  for _, run in runs(design, tier, parent) {
    marks = marks_of(design, tier, run[0])
    shown = min(run.size, quota[tier])
    for unit in run[..shown] {
      shape: Shape = if tier == design.nesting.innermost() {
        :dot
      } else {
        :box(figures(design, quota, tier + 1, unit))
      }

      label = "{capitalized(design.nesting.noun(tier).one)} {design.nesting.number(tier, unit)}"
      drawn.push(Figure {
        label: if design.nesting.tiers[tier].kind == :turns { "Turn" } else { label },
        marks,
        is_repeat,
        shape,
      })
    }

    if shown < run.size {
      label = "{design.nesting.noun(tier).counted(run.size - shown)} more"
      drawn.push(Figure { label, marks, is_repeat, shape: :more(run.size - shown) })
    }
  }

  drawn
}

// A parent's units, gathered by their combination of groups.
fn runs(design: Design, tier: Size, parent: Size) -> Map<Size, List<Size>> {
  factors = marked_at(design, tier)
  var found = Map<Size, List<Size>>()
  for unit, holder in design.nesting.tiers[tier].parents {
    if holder == parent {
      found.get_or_insert(combination_of(factors, unit), []).push(unit)
    }
  }

  found
}

fn marked_at(design: Design, tier: Size) -> List<Factor> {
  design.factors.filter(factor => factor.tier == tier and factor.has_named_groups())
}

fn marks_of(design: Design, tier: Size, unit: Size) -> List<Mark> {
  var marks = List<Mark>()
  for index, factor in design.factors {
    if factor.tier == tier and factor.has_named_groups() {
      marks.push(mark(design, index, factor.assignment[unit]))
    }
  }

  marks
}

// For each tier, how many of a run's units are drawn.
fn quotas(design: Design) -> List<Size> {
  nesting = design.nesting
  kinds = List.filled_by(nesting.tiers.size, tier => combination_count(marked_at(design, tier)))
  var quota = List<Size>()
  for tier, kind_count in kinds {
    limit = if tier == nesting.innermost() {
      max_dots_in_run
    } else {
      max_boxes_in_parent.ceil_div(kind_count)
    }

    longest = if kind_count == 1 { nesting.spread(tier).1 } else { design.replication(tier).1 }
    quota.push(min(limit, longest))
  }

  boxed = nesting.innermost()
  thin(edit quota[..boxed], max_boxes / product(kinds[..boxed]))
  thin(edit quota, max_dots / product(kinds))
  quota
}

// Lowers the largest quotas until their product is within the limit, or they're all 1.
fn thin(edit quota: [Size], limit: Int) {
  while product(quota) > limit and quota.max() is some(most) and most > 1 {
    quota[quota.find(most) else break] -= 1
  }
}

fn product(numbers: [Size]) -> Int {
  var total = 1
  for number in numbers { total *= number }
  total
}
