// Names the advised analysis, and says why it fits and what to watch for.
import ../rules/advice { Plan, comparison }
import ../rules/design { Design, Factor, Scale }
import ../rules/interactions { interactions }
import ../rules/methods { Method }
import ../rules/nouns { capitalized, listed }
import ./summary { unit_noun }

const small_sample = 6
const comfortable_clusters = 30

pub fn title(design: Design, plan: Plan) -> Text {
  method = capitalized(plan.method.title)
  if plan.averages(design) { "{method} on {means(design, plan.tier)}" } else { method }
}

// Gives, for example, "the 4 tray means".
pub fn means(design: Design, tier: Size) -> Text {
  kind = if design.outcome.scale == :yes_no { "proportions" } else { "means" }
  "the {design.nesting.size_of(tier).with_commas()} {unit_noun(design.nesting, tier).one} {kind}"
}

pub fn reasons(design: Design, plan: Plan) -> List<Text> {
  var found = List<Text>()
  if plan.averages(design) {
    unit = unit_noun(design.nesting, plan.tier).one
    found.push(
      "First average the measurements in each {unit}. Measuring more within one {unit} makes its average more precise, but it’s still one {unit}."
    )
  }

  found.push(structure_reason(design, plan))
  crossed = plan.groupings.flat_map(grouping => interaction_names(design, grouping))
  if not crossed.is_empty() {
    found.push(
      "It has a random effect for {listed(crossed)} too, or things that have those in common would be counted as separate replicates."
    )
  }

  is_converted = plan.scale(design) != design.outcome.scale
  scale = if is_converted {
    "Averages can be treated as amounts, which is the safer course with so few {design.nesting.noun(0).many}."
  } else {
    Text(scale_reason(design.outcome.scale))
  }

  found.push("{scale} {comparison_reason(design)}")
  found
}

// Gives, for example, "cage, cage × week and mouse".
pub fn random_effects(design: Design, plan: Plan) -> Text {
  var names = List<Text>()
  for grouping in plan.groupings {
    names.push(unit_noun(design.nesting, grouping).one)
    names.append(interaction_names(design, grouping))
  }

  listed(names)
}

fn interaction_names(design: Design, grouping: Size) -> List<Text> {
  unit = unit_noun(design.nesting, grouping).one
  interactions(design, grouping)
    .map(indexes => "{unit} × {indexes.map(index => design.factors[index].name).join(" × ")}")
}

fn structure_reason(design: Design, plan: Plan) -> Text {
  outermost = design.nesting.noun(0)
  each = listed(plan.groupings.map(tier => "each {unit_noun(design.nesting, tier).one}"))
  match plan.method.assumes {
    :independent => "The method gets one value from each {outermost.one}, and nothing ties the {outermost.many} together, so those values are independent."
    :matched => "{capitalized(each)} gives one value for every {design.factors[0].name}, so those values are compared with each other, and differences between {outermost.many} cancel out."
    :grouped => "The model gives {each} a random effect, which allows for measurements being alike when they have one in common."
  }
}

table scale_reason(scale: Scale) -> Str {
  :amount        => "The values are amounts, so the method works with means."
  :count         => "Counts are often lopsided, and this method doesn’t need a bell curve."
  :yes_no        => "Each value is a yes or a no, so the method works with proportions."
  :rating        => "Ratings have an order but no even steps, and this method uses only the order."
  :category      => "Categories have no order, so the method works with how often each occurs."
  :time_to_event => "Some events may not have come when the study ends, and this method still uses those cases."
}

fn comparison_reason(design: Design) -> Text {
  names = listed(design.factors.map(factor => factor.name))
  match comparison(design) {
    :nothing => "With no groups to compare, it describes the one sample."
    :two_groups => "It compares the two levels of {names}."
    :several_groups => "It compares all {design.factors[0].groups.size} levels of {names} at once."
    :factorial => "It tests {names}, and whether the effect of one depends on another."
    :slope => "It asks how they change with {names}."
    :adjusted => "It estimates the effects of {names}, each allowing for the rest."
  }
}

pub fn cautions(design: Design, plan: Plan) -> List<Text> {
  var found: List<Text> = if significance_caution(design, plan.method) is some(caution) {
    [caution]
  } else {
    design.factors.filter_map(factor => sample_caution(design, factor))
  }

  found.append(design.factors.filter_map(factor => factor_caution(design, factor)))
  if times_caution(design) is some(caution) { found.push(caution) }

  if plan.method.needs_many_clusters() and design.nesting.size_of(0) < comfortable_clusters {
    found.push(
      "With {design.nesting.counted(0)}, this model’s p values run a little small. Confirm a close result with a parametric bootstrap."
    )
  }

  if design.outcome.scale == :rating and plan.averages(design) {
    found.push("Averaging ratings takes the steps of the scale to be about the same size.")
  }

  found.push(method_caution(plan.method))
  found
}

// A test of signs, ranks or tallies has only so many results. With a smaller group than this, even
// the most extreme of them may be too likely to count.
table fewest_for_significance(method: Method) -> Size? {
  :one_sample_sign or :binomial_test       => 6
  :paired_sign or :signed_rank or :mcnemar => 6
  :mann_whitney or :kruskal_wallis or :fisher_exact => 4
  :chi_squared or :friedman or :cochran_q  => 4
  else                                     => none
}

fn significance_caution(design: Design, method: Method) -> Text? {
  fewest = try fewest_for_significance(method)
  sizes = design.factors.flat_map(factor => design.sample_sizes(factor))
  if (sizes.min() else design.nesting.size_of(0)) >= fewest { return none }
  noun = design.nesting.noun(0)
  "With so few {noun.many}, this test may be unable to reach p < 0.05, however large the effect. Aim for a sample size of at least {fewest}."
}

fn sample_caution(design: Design, factor: Factor) -> Text? {
  smallest = design.sample_sizes(factor).min() else design.nesting.size_of(factor.given_to)
  if smallest >= small_sample { return none }
  noun = design.nesting.noun(factor.given_to)
  place = if factor.has_named_groups() { " in a group" } else { "" }
  "With only {noun.counted(smallest)}{place}, you’ll miss all but a very large effect of {factor.name}. More {noun.many} would help most."
}

fn factor_caution(design: Design, factor: Factor) -> Text? {
  match factor.kind {
    :treatment if factor.is_in_turn() => "Vary the order of {factor.name} at random, and let each wear off before the next. If the order was always the same, its effect can’t be told from the treatment’s."
    :treatment => none
    :number if factor.tier > 0 => "This fits one slope for {factor.name}, both within and between {design.nesting.noun(0).many}, and shows a link but not a cause."
    :observed | :number =>
      "You didn’t assign {factor.name}, so the result can show a link but not a cause."
    :time if design.factors.size == 1 =>
      "With no control group, a change over time could be due to anything that happened meanwhile."
    :time => none
  }
}

// None of the methods lets near times be more alike than distant ones.
pub fn times_caution(design: Design) -> Text? {
  time = try design.factors.first_where(it => it.kind == :time and it.groups.size > 2)
  "The model takes any two {design.nesting.noun(time.tier).many} to be equally alike. If near ones are much more alike than distant ones, ask about a model of that."
}

fn method_caution(method: Method) -> Str {
  match method {
    :one_sample_t | :binomial_test | :one_sample_sign =>
      "Choose the value to test against before you look at the data."
    :welch_t | :one_way_anova => "Plot the values first. The method expects no strong skew or outliers, though the groups’ spreads may differ."
    :paired_t =>
      "Plot the differences within pairs. The test expects no strong skew or outliers in them."
    :factorial_anova | :linear_regression | :multiple_regression | :blocked_anova | :linear_mixed =>
      "Plot the residuals. They should be roughly bell-shaped, with a similar spread throughout."
    :count_regression | :count_mixed =>
      "If the counts cover different lengths of time or areas, add those as an offset."
    :logistic_regression | :logistic_mixed | :multinomial_regression =>
      "You need about ten cases of the rarest outcome for each effect that you estimate."
    :fisher_exact | :mcnemar | :cochran_q =>
      "Report each group’s proportion too, since a p value doesn’t say how large the difference is."
    :mann_whitney | :kruskal_wallis | :spearman | :signed_rank | :paired_sign | :friedman =>
      "Many tied values weaken this test, so show the values themselves as well."
    :ordinal_regression | :ordinal_mixed =>
      "The model assumes that an effect is the same at every step of the scale."
    :goodness_of_fit | :chi_squared =>
      "If fewer than five are expected in any category, use a simulated p value."
    :kaplan_meier => "Keep the cases whose event never came, with how long you watched them."
    :log_rank | :cox_regression =>
      "Plot the survival curves. If they cross, this method can miss a real difference."
  }
}
