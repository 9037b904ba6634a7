// The wording of the things that always call for a statistician.
import ../rules/design { Complication }

pub table statement(complication: Complication) -> Str {
  :crossed   => "Another grouping cuts across these"
  :moved     => "Things moved from one group to another"
  :neighbors => "Some are closer to each other than others"
  :dropouts  => "Some were lost because of how they fared"
  :other     => "The questions miss part of the design"
}

pub table example(complication: Complication) -> Str {
  :crossed   => "several observers, or the same test items for everyone"
  :moved     => "pupils changed class, or animals were rehoused"
  :neighbors => "points along a transect, or related species"
  :dropouts  => "the sickest left, or the smallest died"
  :other     => "a time series within each treatment, or a fifth level"
}

pub table consequence(complication: Complication) -> Str {
  :crossed   => "Groupings that overlap, and don’t nest, need a model with crossed random effects."
  :moved     => "A thing that has belonged to several groups needs a multiple-membership model."
  :neighbors => "Likeness that fades with distance or ancestry has to be modeled directly."
  :dropouts  => "What’s left is no longer a fair sample, and any standard method would be biased."
  :other     => "A method that’s chosen for part of a design can be wrong for the whole of it."
}
