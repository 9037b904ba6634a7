// Says why a design needs a statistician, and describes it for them.
import ../rules/advice { Advice, Obstacle, max_occasions, min_clusters }
import ../rules/answers { Answers }
import ../rules/design { Design, Factor, Scale }
import ../rules/nesting { Nesting }
import ../rules/nouns { Noun, capitalized, listed, paragraph }
import ../rules/setting { may_be_only_the_setting }
import ./complications
import ./guidance
import ./summary { held_by_each, unit_noun }

pub const headline = "Take this one to a statistician"

// How a description ends, before any reasons.
pub const request = "I’d like advice on the analysis."

pub fn explain(design: Design, obstacle: Obstacle) -> Text {
  nesting = design.nesting
  outermost = nesting.noun(0)
  match obstacle {
    :complication(kind) => "{complications.statement(kind)}. {complications.consequence(kind)}"
    :single_unit => "Everything comes from one {outermost.one}, so nothing shows whether another {outermost.one} would give the same result."
    :unreplicated => unreplicated(design)
    :incomplete(tier) => "Not every {unit_noun(nesting, tier - 1).one} has {nesting.noun(tier).many} from every group, so differences between the groups are tangled with differences between {unit_noun(nesting, tier - 1).many}."
    :too_few_for_numbers(tier) => "With {nesting.counted(tier)}, a model would fit them perfectly, and leave nothing to measure chance by."
    :switched_together(tier) => "Whole {nesting.noun(tier).many} switched treatment while things inside them were followed. That’s a cluster crossover, whose model has to allow for both."
    :long_series => "More than {max_occasions} repeats make a time series, in which each value is most like its neighbors. The methods here don’t allow for that."
    :too_few_clusters => "{needs_clusters(design)} The study has {nesting.size_of(0)}."
    :no_standard_method => "Each measurement is {scale_name(design.outcome.scale)}, and several come from the same {outermost.one}. The standard methods for such values assume that they’re independent."
  }
}

pub fn needs_clusters(design: Design) -> Text {
  "This kind of value needs a generalized mixed model, which is unreliable with fewer than about {min_clusters} {design.nesting.noun(0).many}."
}

fn unreplicated(design: Design) -> Text {
  for factor in design.factors.filter(it => it.has_named_groups()) {
    group = design.sample_sizes(factor).find_where(size => size < 2) else continue
    return too_few("The “{factor.groups[group]}” group", design.nesting.noun(factor.given_to))
  }

  too_few("One combination of groups", design.nesting.noun(0))
}

fn too_few(subject: Str, noun: Noun) -> Text {
  "{fewer_than_two(subject, noun)} More {noun.many} would mend that, and more measurements of the same ones wouldn’t."
}

// The subject is a group or a combination, or a list of them if it's plural.
pub fn fewer_than_two(
  subject: Str,
  noun: Noun,
  with_data: Bool = false,
  is_plural: Bool = false,
) -> Text {
  things = if with_data { "{noun.many} with data" } else { noun.many }
  (has, effect, lone) = if is_plural {
    ("each have", "their effects", "single {noun.many}")
  } else {
    ("has", "its effect", "one {noun.one}")
  }

  "{subject} {has} fewer than two {things}, so {effect} can’t be told from the quirks of {lone}."
}

// This is for the study's owner, so it's no part of the description that she sends.
pub fn way_out(answers: Answers) -> Text? {
  if not may_be_only_the_setting(answers) { return none }
  place = answers.noun(0).one
  "If the {place} is only where the study took place, remove it in question 2, and report your result as being for that {place} alone."
}

// A description that can stand by itself in an email or a lab book.
pub fn description(design: Design, advice: Advice) -> List<Text> {
  // It has a sentence for each tier and each treatment, and each reason for a referral.
  claim result.size == 3
  claim every tier in 0..design.nesting.tiers.size {
    result[0].contains(tier_sentence(design.nesting, tier))
  }

  claim every factor in design.factors {
    factor.kind == :time or result[1].contains(factor_sentence(design, factor))
  }

  claim if advice is :referral(reasons) {
    every reason in reasons { result[2].contains(explain(design, reason)) }
  }

  nesting = design.nesting
  var layout: List<Text> = [
    "The outcome is {design.outcome.name}, which is {scale_name(design.outcome.scale)}.",
  ]
  for tier in 0..nesting.tiers.size { layout.push(tier_sentence(nesting, tier)) }
  layout.push("That makes {summary.headline(design)}.")

  factors = design.factors
    .filter(factor => factor.kind != :time)
    .map(factor => factor_sentence(design, factor))
  treatments = if factors.is_empty() { "There is no treatment." } else { paragraph(factors) }
  [paragraph(layout), treatments, conclusion(design, advice)]
}

pub table scale_name(scale: Scale) -> Str {
  :amount        => "a continuous amount"
  :count         => "a count"
  :yes_no        => "a yes or no"
  :rating        => "an ordered rating"
  :category      => "an unordered category"
  :time_to_event => "a time to an event"
}

fn tier_sentence(nesting: Nesting, tier: Size) -> Text {
  require tier < nesting.tiers.size
  claim if nesting.tiers[tier].kind == :things {
    result.contains(nesting.size_of(tier).with_commas())
  }

  if tier == 0 { return "The study has {nesting.counted(0)}." }
  (parent, held) = (unit_noun(nesting, tier - 1).one, held_by_each(nesting, tier))
  match nesting.tiers[tier].kind {
    :things if nesting.tiers[tier - 1].kind != :things =>
      "Each {parent} has {held}, new each time ({nesting.size_of(tier).with_commas()} in all)."
    :things => "Each {parent} has {held} ({nesting.size_of(tier).with_commas()} in all)."
    :occasions => "Each {parent} is followed over {held}."
    :turns => "Each {parent} takes {held}, one for each treatment."
    :readings => "Each {parent} has {held} taken in a row."
  }
}

fn factor_sentence(design: Design, factor: Factor) -> Text {
  claim if factor.has_groups() {
    every group, name in factor.groups {
      result.contains(
        "{name} (n = {design.nesting.noun(factor.given_to).counted(design.sample_size(factor, group))})"
      )
    }
  }

  noun = design.nesting.noun(factor.given_to)
  sizes = design.sample_sizes(factor)
  groups =
    List.filled_by(sizes.size, group => "{factor.groups[group]} (n = {noun.counted(sizes[group])})")
  start = "{capitalized(factor.name)} is {summary.placement(design, factor)}"
  if factor.has_groups() {
    "{start}: {listed(groups)}."
  } else {
    "{start} (n = {design.nesting.counted(factor.given_to)})."
  }
}

fn conclusion(design: Design, advice: Advice) -> Text {
  claim if advice is :referral(reasons) {
    every reason in reasons { result.contains(explain(design, reason)) }
  }

  match advice {
    :analysis(plan) => {
      groupings = listed(plan.groupings.map(tier => unit_noun(design.nesting, tier).one))
      detail = match plan.method.assumes {
        :independent => ""
        :matched => ", matched by {groupings}"
        :grouped => ", with random effects for {guidance.random_effects(design, plan)}"
      }

      "Planned analysis: {guidance.title(design, plan)}{detail}."
    }
    :referral(obstacles) => "{request} {paragraph(obstacles.map(it => explain(design, it)))}"
  }
}
