// R isn't run, so this follows its manual to work out what a script has at each line, once the
// table has been read.
import ../filled/tables { Table }
import ../rules/advice { advise }
import ../rules/answers { Answers }
import ../rules/reconstruct { reconstruct }
import ./r_script { r_script }

// The lines from the one that drops the empty rows, without their comments.
fn steps(study: Answers) -> List<Text> {
  design = reconstruct(study)
  :analysis(plan) = advise(design) else panic("it's supported")
  lines = r_script(design, plan).lines().map(line => Text(line.cut('#').0.trim()))
  start = lines.find_where(it => it.starts_with("study <- study[")) else panic("it drops them")
  lines[start..].filter(it => not it.is_empty())
}

// The names between these two pieces of a line.
fn names_in(line: Str, start: Str, end: Str) -> List<Text> {
  rest = line.cut_text(start).1 else panic("the line has this call")
  rest.cut_text(end).0
    .words()
    .list()
    .filter(it => it is not "~" | "+")
    .map(it => it.replace(",", ""))
}

// `aggregate` returns just the columns in its formula, and leaves out the rows with no outcome.
fn aggregated(table: Table, line: Str) -> Table {
  names = names_in(line, "aggregate(", ", data")
  var piles = Map<List<Text>, List<F64>>()
  for row in table.under(names) {
    if row[0].to_float() is some(number) { piles.get_or_insert(row[1..], []).push(number) }
  }

  Table { rows: [names] + piles.map((keys, pile) => ["{pile.sum() / F64(pile.size)}"] + keys) }
}

test "the paired t test of plants' means gets a pair from each tray" {
  [_, averaging, matching, _] = steps(tables.plants_study())[..] else panic("it has these steps")
  keys = names_in(matching, "list(", ")")
  means = aggregated(tables.plants(), averaging)
  expect keys == ["tray", "temperature"] and means.rows[0].has("tray")
  expect means.under(keys + ["leaf_area"]).map(row => row.join(" ")) == [
    "1 cool 19.0", "1 warm 22.0", "2 cool 23.0", "2 warm 25.0", "3 cool 26.0", "3 warm 30.0",
    "4 cool 32.0", "4 warm 33.0",
  ]
}

test "the blocked ANOVA of plots' means gets each one's block and variety" {
  [_, averaging, anova] = steps(tables.plots_study())[..] else panic("it has these steps")
  terms = names_in(anova, "aov(", ", data")
  means = aggregated(tables.plots(), averaging)
  expect terms == ["yield", "block", "variety"] and means.rows[0].has("block")
  expect means.under(terms).map(row => row.join(" "))
    == List.filled_by(
      18,
      plot => "{2 * plot + 1}.5 {plot / 3 + 1} {["a", "b", "c"][plot % 3]}",
    )[1..]
}
