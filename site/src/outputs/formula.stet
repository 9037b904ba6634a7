// The parts of a model's formula in R, in terms of the data table's columns.
import ../rules/advice { Plan }
import ../rules/design { Design }
import ../rules/interactions { interactions }
import ./data_sheet { Source }

pub fn column(design: Design, source: Source) -> Text {
  found = data_sheet.columns(design).first_where(it => it.source == source)
  found?.name else panic("the table has no such column")
}

pub fn factor_column(design: Design, index: Size) -> Text {
  factor = design.factors[index]
  column(design, if factor.kind == :time { :tier(factor.tier) } else { :factor(index) })
}

fn factor_indexes(design: Design) -> List<Size> {
  List.filled_by(design.factors.size, index => index)
}

// The columns that together pick out one unit of a tier.
pub fn unit_columns(design: Design, tier: Size) -> List<Text> {
  claim if design.nesting.tiers[tier].kind == :things { result == [column(design, :tier(tier))] }

  match design.nesting.tiers[tier].kind {
    :things => [column(design, :tier(tier))]
    :occasions | :readings => [column(design, :tier(tier - 1)), column(design, :tier(tier))]
    :turns => {
      taken = factor_indexes(design).filter(index => design.factors[index].tier == tier)
      unit_columns(design, tier - 1) + taken.map(index => factor_column(design, index))
    }
  }
}

// Factors with groups are crossed with each other, and numbers are added.
pub fn fixed_effects(design: Design) -> Text {
  var crossed = List<Text>(), terms = List<Text>()
  for index, factor in design.factors {
    edit side = if factor.has_groups() { crossed } else { terms }
    side.push(factor_column(design, index))
  }

  if not crossed.is_empty() { terms.push(crossed.join(" * ")) }
  if terms.is_empty() { "1" } else { terms.join(" + ") }
}

pub fn random_effects(design: Design, plan: Plan) -> List<Text> {
  claim every grouping in plan.groupings {
    result.has("(1 | {unit_columns(design, grouping).join(":")})")
  }

  var terms = List<Text>()
  for grouping in plan.groupings { terms.append(effects_of(design, grouping)) }
  terms
}

fn effects_of(design: Design, grouping: Size) -> List<Text> {
  claim result.has("(1 | {unit_columns(design, grouping).join(":")})")

  unit = unit_columns(design, grouping)
  var terms: List<Text> = ["(1 | {unit.join(":")})"]
  for indexes in interactions(design, grouping) {
    names = copy unit + indexes.map(index => factor_column(design, index))
    terms.push("(1 | {names.join(":")})")
  }

  terms
}
