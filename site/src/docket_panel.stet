// A case's filings, newest first.
import locale
import extra/data_table { column }
import ../../src/docket { DocketRow }
import ./filing_parts { FilingLink }

pub view DocketPanel(case_id: Text, rows: List<DocketRow>) {
  live columns = [
    column("number", "No.", width: 72),
    column("title", "Filing", cell_class: "wrap card-top"),
    column("filer_name", "Filed by", cell_class: "wrap", also_shows: ["party_name"]),
    column("filed_on", "Date", width: 130),
  ]
  live table = data_table.table(rows, row => "{row.number}", @columns, default_sort: "-number")

  if rows.is_empty() {
    <p class="empty">"There are no filings to show yet."</p>
    return
  }

  <data_table.Search table={@table} label="Search the docket"/>
  <data_table.Table table={@table} label="Docket">
    view cell(row, field) {
      match field {
        "title" => <FilingLink
          case_id={case_id}
          number={row.number}
          title={row.title}
          audience={row.audience}
        />
        "filer_name" => <div class="two-lines">
          <span>{row.filer_name}</span><small>"for {row.party_name}"</small>
        </div>
        "filed_on" => "{locale.date(row.filed_on)}"
        else => "{@table.cell_text(row, field)}"
      }
    }
  </data_table.Table>
  if @table.page_count > 1 { <data_table.Footer table={@table}/> }
}
