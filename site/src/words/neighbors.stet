// The methods that someone might have picked instead, and what's against each. A neighbor is one
// step away in the table of methods: it differs in what it assumes, compares or measures.
import ../rules/advice { Plan, comparison, deepest_factor_tier, lacks_clusters }
import ../rules/design { Design, Scale }
import ../rules/methods { Comparison, Method, method_for }
import ../rules/nouns { capitalized }
import ./guidance
import ./summary { unit_noun }

pub table Standing | label: Str {
  invalid          | "Invalid"
  misfit           | "Doesn’t fit"
  second_best      | "Second best"
}

pub data Neighbor { method: Method, standing: Standing, reason: Text, applied_to: Text = "" }

pub fn Neighbor.title(self) -> Text {
  name = capitalized(@method.title)
  if @applied_to.is_empty() { name } else { "{name} on {@applied_to}" }
}

pub fn neighbors(design: Design, plan: Plan) -> List<Neighbor> {
  others = [
    matched(design, plan),
    mixed(design, plan),
    by_comparison(design, plan),
    by_scale(design, plan),
  ]
  var found = pseudoreplicated(design)
  found.append(others.filter_map(it => it).filter(it => it.method != plan.method))

  // A fallback has to say that it's for the means too, or someone would run it on the raw values.
  for edit neighbor in found {
    if neighbor.standing == :second_best
        and neighbor.method.assumes != :grouped
        and plan.averages(design) {
      neighbor.applied_to = guidance.means(design, plan.tier)
    }
  }

  found.sorted_by(it => Int(it.standing))
}

// The ways of taking related values as independent: all of the measurements, or means that stop
// short of the outermost things.
fn pseudoreplicated(design: Design) -> List<Neighbor> {
  nesting = design.nesting
  outermost = nesting.noun(0)
  var found = List<Neighbor>()
  if nesting.size_of(0) == nesting.measurements() { return found }

  count = nesting.measurements().with_commas()
  if method_for(:independent, design.outcome.scale, comparison(design)) is some(method) {
    reason = if design.factors.is_empty() or design.factors.any(factor => factor.tier == 0) {
      "It counts {count} independent values where there are {nesting.counted(0)}. That’s pseudoreplication, and it makes chance differences look real."
    } else {
      "It forgets which values come from the same {outermost.one}, so it judges the effect against the wrong amount of noise."
    }

    found.push(Neighbor {
      method,
      standing: :invalid,
      reason,
      applied_to: "all {count} measurements",
    })
  }

  method = method_for(:independent, :amount, comparison(design)) else return found
  for tier in reverse deepest_factor_tier(design)..nesting.innermost() {
    if not (nesting.size_of(0) < nesting.size_of(tier) < nesting.size_of(tier + 1)) { continue }
    reason = "Averaging isn’t enough here, since {unit_noun(nesting, tier).many} of one {outermost.one} still aren’t independent."
    found.push(Neighbor {
      method,
      standing: :invalid,
      reason,
      applied_to: guidance.means(design, tier),
    })
  }

  found
}

fn matched(design: Design, plan: Plan) -> Neighbor? {
  asked = comparison(design)
  is_mixed = plan.method.assumes == :grouped
  method = try method_for(
    :matched,
    plan.scale(design),
    if is_mixed and asked == :factorial { :several_groups } else { asked },
  )
  noun = design.nesting.noun(0)
  reason = if is_mixed {
    "In its plain form it needs a single factor, and each {noun.one} to give exactly one value for every level of it."
  } else {
    "It needs matched values, and nothing matches the {noun.many} of one group with those of another."
  }

  Neighbor { method, standing: :misfit, reason }
}

fn mixed(design: Design, plan: Plan) -> Neighbor? {
  nesting = design.nesting
  method = try method_for(:grouped, design.outcome.scale, comparison(design))
  if nesting.size_of(0) == nesting.measurements() {
    return Neighbor {
      method,
      standing: :misfit,
      reason: "Each {nesting.noun(0).one} gives a single value, so there’s no grouping to model.",
    }
  }

  if lacks_clusters(method, nesting.size_of(0)) {
    return Neighbor {
      method,
      standing: :misfit,
      reason: "It has the right structure, but its p values can’t be trusted with only {nesting.counted(0)}.",
    }
  }

  gain = if plan.averages(design) {
    "the means rest on very unequal numbers of measurements"
  } else {
    "some values go missing"
  }

  Neighbor {
    method,
    standing: :second_best,
    reason: "It’s valid, and should give much the same answer with more machinery. Switch to it if {gain}.",
  }
}

table nearest_comparison(asked: Comparison) -> (Comparison, Str) {
  :nothing        => (:two_groups, "There’s no second group to compare with.")
  :two_groups     => (:several_groups, "It’s meant for three or more groups. With two it adds nothing.")
  :several_groups => (:two_groups, "You’d need one for each pair of groups, and every extra test is another chance of a false alarm.")
  :factorial      => (:several_groups, "It takes one factor at a time, so it can’t show whether the effect of one depends on another.")
  :slope          => (:two_groups, "You’d have to cut the number into high and low, which throws away much of what it says.")
  :adjusted       => (:slope, "It takes one predictor, and would credit that with the effects of the others.")
}

fn by_comparison(design: Design, plan: Plan) -> Neighbor? {
  asked = comparison(design)
  (other, reason) = nearest_comparison(asked)
  method = try method_for(plan.method.assumes, plan.scale(design), other)
  Neighbor { method, standing: if asked == :two_groups { :second_best } else { :misfit }, reason }
}

table nearest_scale(scale: Scale) -> (Scale, Str) {
  :amount        => (:rating, "It uses only the order of the values, and with a handful of them it can never reach significance. Keep it for larger samples with outliers.")
  :count         => (:amount, "It expects a bell curve, and small counts pile up near zero.")
  :yes_no        => (:amount, "It expects a bell curve, and these values can only be 0 or 1.")
  :rating        => (:amount, "It takes every step of the scale to be the same size, which a rating doesn’t promise.")
  :category      => (:rating, "It puts the values in order, and these categories have none.")
  :time_to_event => (:amount, "It can’t use a wait that hadn’t ended, and leaving those out biases the result.")
}

fn by_scale(design: Design, plan: Plan) -> Neighbor? {
  scale = plan.scale(design)
  (other, reason) = nearest_scale(scale)
  method = try method_for(plan.method.assumes, other, comparison(design))
  if method == :ordinal_mixed {
    return Neighbor {
      method,
      standing: :misfit,
      reason: "It’s for a few ordered steps, and would throw away the sizes of your values.",
    }
  }

  Neighbor { method, standing: if scale == :amount { :second_best } else { :misfit }, reason }
}
