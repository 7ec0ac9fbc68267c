// The table of who fathered what, from which one father's kernels can be picked out on the ear.
import extra/data_table { column }
import ../bench
import ../gardener
import ../rules/direction
import ../rules/marks { Pattern }
import ../rules/tally { Row }

pub view Tally() {
  live rows = tally.rows(bench.cross)

  <section class="sheet tally" aria-label="Who fathered what">
    <TallyTable rows={@rows}>
      view father(row) { <Spotlight row={row}/> }
    </TallyTable>
    <small class="muted">"Press a name to light up that plant’s kernels on the ear."</small>
  </section>
}

// The tally that a plant's entry has kept, whose names open their own entries.
pub view RecordedTally(rows: List<Row>, on.choose: Row) {
  <div class="tally recorded">
    <TallyTable rows={rows}>
      view father(row) {
        <button class="small" on.click={on.choose(rows[row.father])}>
          {direction.isolated(row.name)}
        </button>
      }
    </TallyTable>
  </div>
}

// The table's own rows have the nicknames, so that it sorts by the names that it shows.
view TallyTable(rows: List<Row>, father: view(Row)) {
  live renamed = rows.map(row => Row { ..row, name: gardener.nicknames.name_of(row.name) })
  live columns = [column("name", "Pollen parent"), column("kernels", "Kernels", numeric: true)]
    + Pattern.all.map(pattern => column(pattern.name, pattern.label, numeric: true))
  live table = data_table.table(@renamed, row => "{row.father}", @columns)

  <data_table.Table table={@table} label="Kernels by pollen parent" cards={false}>
    view cell(row, field) {
      if field == "name" { father(row) } else { {@table.cell_text(row, field)} }
    }
  </data_table.Table>
}

view Spotlight(row: Row) {
  <button
    class="small"
    aria-pressed={bench.spotlight == row.father}
    on.click={
      bench.toggle_spotlight(row.father)
      Window.scroll_into_view("ear")
    }
  >
    {direction.isolated(row.name)}
  </button>
}
