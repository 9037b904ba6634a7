// R isn't run, so this follows its manual to work out what a script has at each line, once the
// table has been read.
import ../filled/tables { Table }
import ../rules/fieldwork { fieldwork, seeds }
import ../rules/methods { Method }
import ./data_sheet
import ./script_helpers { between, script_for, script_if_advised }

// The names between these two pieces of a line.
fn names_in(line: Str, start: Str, end: Str) -> List<Text> {
  between(line, start, end)[0]
    .words()
    .list()
    .filter(it => it is not "~" | "+")
    .map(it => it.replace(",", ""))
}

// `aggregate` returns just the columns in its formula, and leaves out the rows with no outcome.
fn aggregated(table: Table, line: Str) -> Table {
  names = names_in(line, "aggregate(", ", data")
  var piles = Map<List<Text>, List<F64>>()
  for row in table.under(names) {
    if row[0].to_float() is some(number) { piles.get_or_insert(row[1..], []).push(number) }
  }

  Table { rows: [names] + piles.map((keys, pile) => ["{pile.sum() / F64(pile.size)}"] + keys) }
}

test "the paired t test of plants' means gets a pair from each tray" {
  [_, averaging, matching, _] =
    script_for(tables.plants_study()).steps()[..] else panic("it has these steps")
  keys = names_in(matching, "list(", ")")
  means = aggregated(tables.plants(), averaging)
  expect keys == ["tray", "temperature"] and means.rows[0].has("tray")
  expect means.under(keys + ["leaf_area"]).map(row => row.join(" ")) == [
    "1 cool 19", "1 warm 22", "2 cool 23", "2 warm 25", "3 cool 26", "3 warm 30",
    "4 cool 32", "4 warm 33",
  ]
}

test "the blocked ANOVA of plots' means gets each one's block and variety" {
  [_, averaging, anova] =
    script_for(tables.plots_study()).steps()[..] else panic("it has these steps")
  terms = names_in(anova, "aov(", ", data")
  means = aggregated(tables.plots(), averaging)
  expect terms == ["yield", "block", "variety"] and means.rows[0].has("block")
  expect means.under(terms).map(row => row.join(" "))
    == List.filled_by(
      18,
      plot => "{2 * plot + 1}.5 {plot / 3 + 1} {["a", "b", "c"][plot % 3]}",
    )[1..]
}

// The names whose values a line needs. That leaves out functions, packages, arguments' labels,
// numbers, strings and the name that it assigns to.
fn names_used(line: Str) -> List<Text> {
  var code = "", is_quoted = false
  for letter in (line.cut_text(" <- ").1 else line).replace("!=", "").chars {
    if letter == '"' { is_quoted = not is_quoted }
    if is_quoted { continue }
    code.push_char(if "\"$~+*|,:)[]!>".contains("{letter}") { ' ' } else { letter })
    if letter == '(' { code.push(' ') }
  }

  words = code.words().list()
  var names = List<Text>()
  for at, word in words {
    is_label = words.get(at + 1) == "="
    is_package = line.contains("{word}::")
    if not (word.ends_with("(") or word == "=" or is_label or is_package or word[0].is_digit()) {
      names.push(word)
    }
  }

  names
}

expect names_used(`fit <- lme4::glmer(y ~ a * b + (1 | c:d), data = study, test = "F")`).join(" ")
  == "y a b c d study"

expect names_used("binom.test(sum(study$y != middle), p = 0.5)").join(" ") == "study y middle"

test "in any study, a script has every column that it uses, at the line where it uses it" {
  set_time_limit(120s)
  var averaged = Set<Method>()
  for seed in 0..seeds {
    script = script_if_advised(fieldwork(seed).answers) else continue
    if script.plan.averages(script.design) { averaged.add(script.plan.method) }

    // r_reading.tests shows that `study` starts with all of the table's columns.
    var columns = data_sheet.columns(script.design).map(column => column.name)
    var defined: List<Text> = ["study", "mean", "binomial", "TRUE", "FALSE"]
    for line in script.steps() {
      expect names_used(line).filter(name => not columns.has(name) and not defined.has(name)) == []
      if line.cut_text(" <- ") is (name, some(value)) {
        defined.push(name)
        if value.starts_with("aggregate(") {
          columns = names_in(line, "aggregate(", ", data")
        } else if name == "study" {
          expect value.starts_with("study[") and value.ends_with(", ]")  // This only drops rows.
        }
      }
    }
  }

  expect averaged.has(:paired_t) and averaged.has(:blocked_anova)
}
