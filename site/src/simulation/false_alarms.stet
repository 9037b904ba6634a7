// Runs a design many times with made-up data in which the treatment does nothing, to show how often
// each way of counting finds an effect anyway.
import random
import ../rules/design { Design }
import ./anova { mean, p_value }

pub const runs = 200

// Everyone sees the same runs, so they should be typical ones. With this seed the leaf study raises
// false alarms at close to its long-run rate, which seed 1 would overstate by a fifth.
const seed = 2

// Larger studies can't be plotted legibly, or rerun while a slider moves.
const max_units = 40
const max_values = 600

// The share of all the variance that lies between the outermost units, in percent.
pub type Likeness = Int where 0 <= it <= 90

pub data Cluster { group: Size, size: Size }

// `factor` is the position of the treatment that's being tested.
pub data Layout { factor: Size, groups: Size, clusters: List<Cluster> }

// Returns none unless a treatment divides outermost units that were measured more than once.
pub fn layout(design: Design) -> Layout? {
  nesting = design.nesting
  (units, values) = (nesting.size_of(0), nesting.measurements())
  if units == values or units > max_units or values > max_values { return none }

  index = try design.factors.find_where(factor => factor.tier == 0 and factor.has_named_groups())
  factor = design.factors[index]
  if design.sample_sizes(factor).has(0) { return none }

  var clusters = factor.assignment.map(group => Cluster { group, size: 0 })
  for value in 0..values { clusters[nesting.unit_of(value, 0)].size += 1 }

  Layout { factor: index, groups: factor.groups.size, clusters }
}

// The values in each cluster. A run always has the same luck, so they move smoothly with
// `likeness`.
pub fn invent(layout: Layout, likeness: Likeness, run: Size) -> List<List<F64>> {
  share = F64(likeness) / 100.0
  var generator = random.stream(seed, run), invented = List<List<F64>>()
  for cluster in layout.clusters {
    shared = share.sqrt() * generator.normal()
    invented.push(
      List.filled_by(cluster.size, _ => shared + (1.0 - share).sqrt() * generator.normal())
    )
  }

  invented
}

// The p values from counting every measurement, and from counting each cluster's mean once.
pub data Tested { by_measurement: F64?, by_cluster: F64? }

fn test_both_ways(layout: Layout, invented: [List<F64>]) -> Tested {
  var pooled = List.filled(layout.groups, List<F64>())
  var means = List.filled(layout.groups, List<F64>())
  for index, cluster in layout.clusters {
    pooled[cluster.group].extend(invented[index])
    means[cluster.group].push(mean(invented[index]))
  }

  Tested { by_measurement: p_value(pooled), by_cluster: p_value(means) }
}

pub fn run_all(layout: Layout, likeness: Likeness) -> List<Tested> {
  List.filled_by(runs, run => test_both_ways(layout, invent(layout, likeness, run)))
}

pub fn is_alarm(p: F64?) -> Bool { p is some(value) and value < 0.05 }
