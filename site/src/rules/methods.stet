// The methods that the page knows, and the table that picks one.
import ./design { Scale }

// What a method assumes about the values that it's given: that they're all independent, that they
// come in matched sets with one value for each group, or that they're grouped as its model says.
pub type Assumption = independent | matched | grouped

pub table Method         | title: Str                          | assumes: Assumption {
  one_sample_t           | "one-sample t test"                 | :independent
  welch_t                | "Welch’s t test"                    | :independent
  one_way_anova          | "Welch’s one-way ANOVA"             | :independent
  factorial_anova        | "factorial ANOVA"                   | :independent
  linear_regression      | "linear regression"                 | :independent
  multiple_regression    | "multiple regression"               | :independent
  count_regression       | "negative binomial regression"      | :independent
  binomial_test          | "exact binomial test"               | :independent
  fisher_exact           | "Fisher’s exact test"               | :independent
  logistic_regression    | "logistic regression"               | :independent
  one_sample_sign        | "one-sample sign test"              | :independent
  mann_whitney           | "Mann–Whitney U test"               | :independent
  kruskal_wallis         | "Kruskal–Wallis test"               | :independent
  spearman               | "Spearman’s rank correlation"       | :independent
  ordinal_regression     | "ordinal regression"                | :independent
  goodness_of_fit        | "chi-squared goodness-of-fit test"  | :independent
  chi_squared            | "chi-squared test of association"   | :independent
  multinomial_regression | "multinomial regression"            | :independent
  kaplan_meier           | "Kaplan–Meier curve"                | :independent
  log_rank               | "log-rank test"                     | :independent
  cox_regression         | "Cox regression"                    | :independent
  paired_t               | "paired t test"                     | :matched
  blocked_anova          | "blocked (repeated-measures) ANOVA" | :matched
  signed_rank            | "Wilcoxon signed-rank test"         | :matched
  paired_sign            | "paired sign test"                  | :matched
  friedman               | "Friedman test"                     | :matched
  mcnemar                | "McNemar’s test"                    | :matched
  cochran_q              | "Cochran’s Q test"                  | :matched
  linear_mixed           | "linear mixed model"                | :grouped
  count_mixed            | "negative binomial mixed model"     | :grouped
  logistic_mixed         | "logistic mixed model"              | :grouped
  ordinal_mixed          | "ordinal mixed model"               | :grouped
}

// Only the linear mixed model has a standard correction for small samples.
pub fn Method.needs_many_clusters(self) -> Bool { @assumes == :grouped and self != :linear_mixed }

// What the factors of a study ask. `factorial` is several factors with groups, `slope` is one
// number, and `adjusted` is a number along with anything else.
pub type Comparison = nothing | two_groups | several_groups | factorial | slope | adjusted

// The usual method for such values, or none if there's no standard one.
pub table method_for(values: Assumption, scale: Scale, comparison: Comparison) -> Method? {
  :independent | :amount           | :nothing                       => :one_sample_t
  :independent | :amount           | :two_groups                    => :welch_t
  :independent | :amount           | :several_groups                => :one_way_anova
  :independent | :amount           | :factorial                     => :factorial_anova
  :independent | :amount           | :slope                         => :linear_regression
  :independent | :amount           | :adjusted                      => :multiple_regression
  :independent | :count            | _                              => :count_regression
  :independent | :yes_no           | :nothing                       => :binomial_test
  :independent | :yes_no           | :two_groups or :several_groups => :fisher_exact
  :independent | :yes_no           | _                              => :logistic_regression
  :independent | :rating           | :nothing                       => :one_sample_sign
  :independent | :rating           | :two_groups                    => :mann_whitney
  :independent | :rating           | :several_groups                => :kruskal_wallis
  :independent | :rating           | :slope                         => :spearman
  :independent | :rating           | _                              => :ordinal_regression
  :independent | :category         | :nothing                       => :goodness_of_fit
  :independent | :category         | :two_groups or :several_groups => :chi_squared
  :independent | :category         | _                              => :multinomial_regression
  :independent | :time_to_event    | :nothing                       => :kaplan_meier
  :independent | :time_to_event    | :two_groups or :several_groups => :log_rank
  :independent | :time_to_event    | _                              => :cox_regression
  :matched     | :amount           | :two_groups                    => :paired_t
  :matched     | :amount           | :several_groups                => :blocked_anova
  :matched     | :count            | :two_groups                    => :signed_rank
  :matched     | :rating           | :two_groups                    => :paired_sign
  :matched     | :count or :rating | :several_groups                => :friedman
  :matched     | :yes_no           | :two_groups                    => :mcnemar
  :matched     | :yes_no           | :several_groups                => :cochran_q
  :grouped     | :amount           | _                              => :linear_mixed
  :grouped     | :count            | _                              => :count_mixed
  :grouped     | :yes_no           | _                              => :logistic_mixed
  :grouped     | :rating           | _                              => :ordinal_mixed
  _            | _                 | _                              => none
}

// A method is only ever picked for values of the kind that it assumes.
claim every values: Assumption {
  every scale: Scale {
    every comparison: Comparison {
      match method_for(values, scale, comparison) {
        some(method) => method.assumes == values
        none => values != :independent
      }
    }
  }
}
