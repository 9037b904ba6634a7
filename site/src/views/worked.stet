// A test's figures, the values that it used, and a sentence to copy.
import fields
import icons { Icon }
import extra/data_table
import ../filled/conclusion { Worked }
import ../rules/design { Design }
import ../rules/nouns { capitalized }
import ../words/figures { figure, span_of }
import ../words/guidance
import ../words/names { group_name }
import ../words/report { Entry }
import ./copying
import ./result_plot { ResultPlot }

pub view WorkedOut(design: Design, worked: Worked) {
  <h3>{capitalized(report.measure(design, worked))}</h3>
  <Entries entries={report.group_entries(design, worked)} class="stats group-figures"/>
  <ResultPlot design={design} worked={worked}/>
  if worked.significance is some(found) {
    sentence = report.sentence(design, worked, found)
    <Entries entries={report.test_entries(design, found)} class="stats test-figures"/>
    if guidance.times_caution(design) is some(caution) {
      <p class="alert warning">"This p value may be too small. {caution}"</p>
    }
    <blockquote class="description sentence">{sentence}</blockquote>
    <div>
      <button on.click={copying.copy_text(sentence, "The sentence is copied.")}>
        <Icon name={icons.clipboard}/>"Copy the sentence"
      </button>
    </div>
  } else {
    <p class="alert warning undefined">{report.why_undefined(design, worked)}</p>
  }
  if worked.plan.averages(design) { <Means design={design} worked={worked}/> }
}

view Entries(entries: [Entry], ...dl) {
  <dl ...>
    for position, entry in entries key position {
      <div><dt>{entry.label}</dt><dd>{entry.figure}</dd><dd>{entry.detail}</dd></div>
    }
  </dl>
}

pub data MeanRow { unit: Size, group: Text, mean: Text, measurements: Size }
pub MeanRow is fields.Fields

fn mean_rows(design: Design, worked: Worked) -> List<MeanRow> {
  span = span_of(worked.groups.flat_map(cells => cells.map(cell => cell.value())))
  var rows = List<MeanRow>()
  for group, cells in worked.groups {
    for cell in cells {
      rows.push(MeanRow {
        unit: cell.unit + 1,
        group: group_name(design.factors[0], group),
        mean: figure(cell.value(), span: span),
        measurements: cell.measurements.size,
      })
    }
  }

  rows
}

view Means(design: Design, worked: Worked) {
  live rows = mean_rows(design, worked)
  live headings = [
    data_table.column("unit", design.nesting.noun(0).one, sortable: false),
    data_table.column("group", design.factors[0].name, sortable: false),
    data_table.column("mean", report.kind_of_mean(design), sortable: false, numeric: true),
    data_table.column("measurements", "measurements", sortable: false, numeric: true),
  ]
  live table = data_table.table(@rows, row => "{row.unit} {row.group}", @headings, is_paged: false)

  <h3>"The values that the test gets"</h3>
  <data_table.Table
    table={@table}
    label="The values that the test gets"
    cards={false}
    class="tested-values"
    style.max-height="16rem"
  />
}
