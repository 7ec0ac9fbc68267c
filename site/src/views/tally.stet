// The table of who fathered what, from which one father's kernels can be picked out on the ear.
import fields
import extra/data_table { column }
import ../bench
import ../gardener
import ../rules/marks { Pattern }
import ../rules/names { Name }
import ../rules/tally { Row }

pub view Tally() {
  live rows = tally.rows(bench.cross)

  <section class="sheet tally" aria-label="Who fathered what">
    <TallyTable rows={@rows}>
      view father(line) { <Spotlight father={line.row.father} name={line.name}/> }
    </TallyTable>
    <small class="muted">"Press a name to light up that plant’s kernels on the ear."</small>
  </section>
}

// The tally that a plant's entry has kept, whose names open their own entries.
pub view RecordedTally(rows: List<Row>, on.choose: Row) {
  <div class="tally recorded">
    <TallyTable rows={rows}>
      view father(line) {
        <button class="small" on.click={on.choose(line.row)}>"{line.name}"</button>
      }
    </TallyTable>
  </div>
}

// A row with the name that its father goes by, so that the table sorts by the names that it shows.
data Line { name: Name, row: Row }
Line is fields.Fields

view TallyTable(rows: List<Row>, father: view(Line)) {
  live lines = rows.map(row => Line { name: gardener.nicknames.name_of(row.name), row })
  live columns = [column("name", "Pollen parent"), column("row.kernels", "Kernels", numeric: true)]
    + Pattern.all.map(pattern => column("row.{pattern.name}", pattern.label, numeric: true))
  live table = data_table.table(@lines, line => "{line.row.father}", @columns)

  <data_table.Table table={@table} label="Kernels by pollen parent" cards={false}>
    view cell(line, field) {
      if field == "name" { father(line) } else { {@table.cell_text(line, field)} }
    }
  </data_table.Table>
}

view Spotlight(father: Size, name: Name) {
  <button
    class="small"
    aria-pressed={bench.spotlight == father}
    on.click={
      bench.toggle_spotlight(father)
      Window.scroll_into_view("ear")
    }
  >
    "{name}"
  </button>
}
