// A case's filings, newest first.
import locale
import extra/data_table { column }
import ../../src/docket { DocketRow }
import ./filing_table { BylineCell, FilingCell, Row, byline_column }
import ./wording

pub view DocketPanel(case_id: Text, filings: List<DocketRow>) {
  live rows =
    filings.map(filing => Row { filing, byline: wording.byline(filing.kind, filing.filer_name) })
  live columns = [
    column("filing.number", "No.", width: 72),
    column("filing.title", "Filing", cell_class: "wrap card-top", also_shows: [
      "filing.responds_to.title",
    ]),
    byline_column(),
    column("filing.filed_on", "Date", width: 130),
  ]
  live table =
    data_table.table(@rows, row => "{row.filing.number}", @columns, default_sort: "-filing.number")

  if filings.is_empty() {
    <p class="empty">"There are no filings to show yet."</p>
    return
  }

  <data_table.Search table={@table} label="Search the docket"/>
  <data_table.Table table={@table} label="Docket">
    view cell(row, field) {
      it = row.filing
      match field {
        "filing.title" => <FilingCell
          case_id={case_id}
          number={it.number}
          title={it.title}
          audience={it.audience}
          struck_by={it.struck_by}
          responds_to={it.responds_to}
        />
        "byline.author" => <BylineCell byline={row.byline}/>
        "filing.filed_on" => "{locale.date(it.filed_on)}"
        else => "{@table.cell_text(row, field)}"
      }
    }
  </data_table.Table>
  if @table.page_count > 1 { <data_table.Footer table={@table}/> }
}
