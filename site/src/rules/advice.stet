// Chooses an analysis for a design, or says why it needs a statistician.
import ./design { Complication, Design, Scale, combination_count, has_at_least, has_at_most }
import ./grounds { applies, is_replicated }
import ./methods { Assumption, Comparison, Method, method_for }
import ./nesting { are_siblings_in, units_above, units_in }

// With fewer outermost units, a mixed model for anything but an amount gives p values that are far
// too small. This is a rule of thumb.
pub const min_clusters = 10

// A longer series needs a model of how each occasion resembles the last. It's a rule of thumb too.
pub const max_occasions = 12

// The method is given one value for each unit of `tier`, which is the mean of all that's inside
// that unit. `groupings` are the tiers that it's told tie those values together.
pub data Plan { method: Method, tier: Size, groupings: List<Size> }

pub fn Plan.averages(self, design: Design) -> Bool {
  design.nesting.size_of(@tier) < design.nesting.measurements()
}

// The scale of the values that the method is given. A mean of counts or ratings is an amount.
pub fn Plan.scale(self, design: Design) -> Scale {
  if @averages(design) { :amount } else { design.outcome.scale }
}

pub type Obstacle =
  | complication(Complication)
  | single_unit
  | unreplicated
  | incomplete(tier: Size)
  | too_few_for_numbers(tier: Size)
  | switched_together(tier: Size)
  | long_series
  | too_few_clusters
  | no_standard_method

pub type Advice = analysis(Plan) | referral(List<Obstacle>)

// The plan knows every grouping, its method can allow for that many, and it never averages units
// that were treated differently. guarantees.stet proves what follows for the measurements.
pub spec fn is_sound(design: Design, plan: Plan) -> Bool {
  tiers = design.nesting.tiers
  plan.tier < tiers.size
    and (every outer in 0..plan.tier {
      plan.groupings.has(outer) == are_siblings_in(tiers[outer + 1])
    })
    and (plan.method.assumes != :independent or plan.groupings.is_empty())
    and (plan.method.assumes != :matched
      or (plan.groupings.size == 1 and are_sets(design, plan.groupings[0])))
    and (every grouping in plan.groupings { grouping < plan.tier })
    and (every factor in design.factors { factor.tier <= plan.tier })
}

// Whether each unit of this tier holds exactly one unit from each group of the only factor.
pub spec fn are_sets(design: Design, tier: Int) -> Bool {
  design.factors.size == 1
    and design.factors[0].has_groups()
    and design.factors[0].tier == tier + 1
    and has_at_least(design, tier + 1, 1)
    and has_at_most(design, tier + 1, 1)
}

pub fn advise(design: Design) -> Advice {
  claim if result is :analysis(plan) { is_sound(design, plan) }

  // A test of pairs would leave out a third group.
  claim if result is :analysis(plan)
      and plan.method is :paired_t | :signed_rank | :paired_sign | :mcnemar {
    design.factors.size == 1 and design.factors[0].groups.size == 2
  }

  // A study is referred if it has anything that the page can't express, or a group of one unit.
  claim if result is :analysis(_) { design.complications.is_empty() and is_replicated(design) }
  claim if result is :referral(reasons) { not reasons.is_empty() }

  // So it is on each of the other grounds, and every reason that's given is true.
  claim if result is :analysis(_) {
    every obstacle: Obstacle {
      obstacle == :too_few_clusters or not applies(design, obstacle)
    }
  }

  claim if result is :analysis(plan) and plan.method.assumes == :grouped {
    design.outcome.scale == :amount or design.nesting.size_of(0) >= 10
  }

  claim if result is :referral(reasons) {
    every reason in reasons { applies(design, reason) }
  }

  // Nor is it referred for no reason. Amounts always get a method if nothing's in their way.
  claim if design.outcome.scale == :amount and obstacles(design).is_empty() {
    result is :analysis(_)
  }

  found = obstacles(design)
  if not found.is_empty() { return :referral(found) }

  plan = best_plan(design) else return :referral([:no_standard_method])

  // If only the outermost units were treated, their means would have served.
  prove if lacks_clusters(plan.method, design.nesting.size_of(0)) {
    grounds.is_clustered(design) and deepest_factor_tier(design) > 0
  }

  if lacks_clusters(plan.method, design.nesting.size_of(0)) {
    return :referral([:too_few_clusters])
  }

  :analysis(plan)
}

// A classical test of means is preferred to a mixed model when averaging loses nothing, and when
// there are too few clusters for the mixed model to be trusted.
fn best_plan(design: Design) -> Plan? {
  proof nesting.siblings_add_units(design.nesting.tiers, 0, design.nesting.tiers.size - 1)
  whole = try plan_at(design, design.nesting.innermost(), design.outcome.scale)
  tier = deepest_factor_tier(design)
  if design.nesting.size_of(tier) == design.nesting.measurements() { return whole }

  averaged = plan_at(design, tier, :amount) else return whole
  if averaged.method.assumes == :grouped { return whole }
  loses_nothing = design.outcome.scale == :amount and is_even_inside(design, tier)
  if loses_nothing or lacks_clusters(whole.method, design.nesting.size_of(0)) {
    averaged
  } else {
    whole
  }
}

fn plan_at(design: Design, tier: Size, scale: Scale) -> Plan? {
  require tier < design.nesting.tiers.size

  groupings = design.nesting.groupings(tier)
  values: Assumption = if groupings.is_empty() {
    :independent
  } else if groupings.size == 1 and is_matched(design, groupings[0]) {
    :matched
  } else {
    :grouped
  }

  Plan { method: try method_for(values, scale, comparison(design)), tier, groupings }
}

fn is_matched(design: Design, tier: Size) -> Bool {
  claim if result { are_sets(design, tier) }

  [factor] = design.factors[..] else return false
  factor.has_groups() and factor.tier == tier + 1 and design.replication(factor.tier) == (1, 1)
}

pub fn comparison(design: Design) -> Comparison {
  match design.factors[..] {
    [] => :nothing
    [factor] if factor.kind == :number => :slope
    [factor] => if factor.groups.size == 2 { :two_groups } else { :several_groups }
    else => if design.factors.all(factor => factor.has_groups()) { :factorial } else { :adjusted }
  }
}

// Everything inside a unit of this tier was treated alike, so it can be averaged.
pub fn deepest_factor_tier(design: Design) -> Size {
  claim result < design.nesting.tiers.size
  claim every factor in design.factors { factor.tier <= result }
  claim result == 0 or any factor in design.factors { factor.tier == result }

  design.factors.map(factor => factor.tier).max() else 0
}

pub fn is_even_inside(design: Design, tier: Size) -> Bool {
  for inner in tier + 1..design.nesting.tiers.size {
    if not design.nesting.is_even(inner) { return false }
  }

  true
}

// The clusters are the outermost units: those that were described, or those that have data.
pub fn lacks_clusters(method: Method, clusters: Size) -> Bool {
  method.needs_many_clusters() and clusters < min_clusters
}

fn obstacles(design: Design) -> List<Obstacle> {
  claim if result.is_empty() { design.complications.is_empty() and is_replicated(design) }
  claim every obstacle in result { applies(design, obstacle) }
  claim if result.is_empty() {
    every obstacle: Obstacle {
      obstacle is :too_few_clusters | :no_standard_method or not applies(design, obstacle)
    }
  }

  var found = design.complications.map(it => Obstacle.complication(it))
  if design.nesting.size_of(0) < 2 {
    found.push(:single_unit)
  } else if has_lone_group(design) or design.replication(0).0 < 2 {
    found.push(:unreplicated)
  }

  for tier in 0..design.nesting.tiers.size {
    invariant if found.is_empty() {
      every done in 0..tier { is_clear(design, done) }
    }

    if obstacle_at(design, tier) is some(obstacle) { found.push(obstacle) }
  }

  found
}

fn has_lone_group(design: Design) -> Bool {
  claim result == not is_replicated(design)

  for factor in design.factors {
    if not factor.has_named_groups() { continue }
    for group in 0..factor.groups.size {
      if design.sample_size(factor, group) < 2 { return true }
    }
  }

  false
}

spec fn is_clear(design: Design, tier: Size) -> Bool {
  not applies(design, :incomplete(tier))
    and not applies(design, :too_few_for_numbers(tier))
    and every factor in design.factors {
      if factor.tier == tier {
        (factor.kind != :time or factor.groups.size <= max_occasions)
          and (not factor.is_in_turn()
            or units_in(design.nesting.tiers, factor.given_to)
              >= units_above(design.nesting.tiers, tier))
      }
    }
}

fn obstacle_at(design: Design, tier: Size) -> Obstacle? {
  require tier < design.nesting.tiers.size
  claim if result is some(obstacle) { applies(design, obstacle) } else { is_clear(design, tier) }

  nesting = design.nesting
  for factor in design.factors {
    if factor.tier != tier { continue }
    if factor.kind == :time and factor.groups.size > max_occasions { return :long_series }
    if factor.kind == :number and spare_units(design, tier) < 1 {
      return :too_few_for_numbers(tier)
    }

    if factor.is_in_turn() and nesting.size_of(factor.given_to) < nesting.parent_count(tier) {
      return :switched_together(factor.given_to)
    }
  }

  if tier > 0 and design.replication(tier).0 == 0 { :incomplete(tier) } else { none }
}

// The residual degrees of freedom in a tier: its units, less one for each parent and one for each
// effect that's estimated there. A unit that's alone in its parent, as the only sample of a visit
// is, can't be told from that parent, so the two tiers share theirs.
pub fn spare_units(design: Design, tier: Size) -> Int {
  claim result == grounds.spare_units(design, tier)

  here = design.factors.filter(factor => factor.tier == tier)
  outside = design.factors.filter(factor => factor.tier < tier)
  effects = (combination_count(here) - 1) * combination_count(outside)
  slopes = here.count(factor => factor.kind == :number)
  added = design.nesting.size_of(tier) - design.nesting.parent_count(tier)
  available = if tier > 0 and added == 0 { spare_units(design, tier - 1) } else { added }
  available - effects - slopes
}
