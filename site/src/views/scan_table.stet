// The scan history itself, which shows no theory.
import fields
import extra/data_table
import ../desk
import ./marks { TimeLink }
import ./words

data ScanRow { line: Int, time: Moment, event: Text, place: Text }
ScanRow is fields.Fields

pub view ScanTable() {
  live rows = desk.record.scans.map(scan => ScanRow {
    line: scan.line,
    time: scan.time,
    event: words.event(scan),
    place: words.place(scan),
  })

  live columns = [
    data_table.column("time", "Time", width: 72, searchable: false),
    data_table.column("event", "Scan"),
    data_table.column("place", "Place", width: 128),
  ]
  live table = data_table.table(@rows, row => "{row.line}", @columns, is_paged: false)

  <div class="scan-table">
    <data_table.Search table={@table} label="Find a label or a place"/>
    <data_table.Table table={@table} label="All scans" cards={false} class="rows">
      view cell(row, field) {
        if field == "time" { <TimeLink time={row.time}/> } else { "{@table.cell_text(row, field)}" }
      }
    </data_table.Table>
  </div>
}
