// The data table, to look through and to download.
import browser
import fields
import icons { Icon }
import extra/data_table
import ../outputs/data_sheet
import ../rules/design { Design }

// The columns differ from study to study, so a row has only its position, and its cells are looked
// up as they're drawn.
pub data Row { position: Size }
pub Row is fields.Fields

pub view BlankTable(design: Design) {
  live columns = data_sheet.columns(design)
  live headings = @columns.map(
    column => data_table.column(
      column.name,
      column.name,
      cell_class: if column.instruction is none { none } else { "to-fill" },
      has_data: false,
    )
  )
  live rows = List.filled_by(design.nesting.measurements(), position => Row { position })
  live table = data_table.table(@rows, row => "{row.position}", @headings, is_paged: false)

  <div class="row">
    <p class="row-count">"{@rows.size.with_noun("row", "rows")}, one for each measurement."</p>
    <button class="end" on.click={Files.download(File([data_sheet.to_csv(design)], "study.csv"))}>
      <Icon name={icons.download}/>"Download study.csv"
    </button>
  </div>
  <data_table.Table
    table={@table}
    label="Blank data table"
    cards={false}
    class="blank-table"
    style.max-height="22rem"
  >
    view cell(row, field) {
      if @columns.first_where(column => column.name == field) is some(column) {
        {data_sheet.cell(design, row.position, column.source)}
      }
    }
  </data_table.Table>
  <ul class="points instructions">
    for column in @columns key column.name {
      if column.instruction is some(instruction) {
        <li>"Under " <code>{column.name}</code> ", write {instruction}."</li>
      } else if data_sheet.changeable_factor(design, column.source) is some(index) {
        thing = design.nesting.noun(design.factors[index].tier).one
        <li>
          "Under " <code>{column.name}</code>
          ", you may change each {thing}’s group to the one that it really had. Keep the groups’ spelling and sizes."
        </li>
      }
    }
    <li>
      "Label your things to match these numbers, and leave a cell empty if its value is missing."
    </li>
  </ul>
}
