// A case's filings, newest first.
import fields
import locale
import extra/data_table { column }
import ../../src/docket { DocketRow }
import ./filing_parts { BylineCell, FilingLink, RespondsTo }
import ./wording { Byline }

// The table sorts and searches by a row's fields, so the byline's words have to be among them.
data Row { filing: DocketRow, byline: Byline }

Row is fields.Fields

pub view DocketPanel(case_id: Text, filings: List<DocketRow>) {
  live rows =
    filings.map(filing => Row { filing, byline: wording.byline(filing.kind, filing.filer_name) })
  live columns = [
    column("filing.number", "No.", width: 72),
    column("filing.title", "Filing", cell_class: "wrap card-top", also_shows: [
      "filing.responds_to.title",
    ]),
    column("byline.author", "Filed by", cell_class: "wrap", also_shows: ["byline.details"]),
    column("filing.filed_on", "Date", width: 130),
  ]
  live table =
    data_table.table(@rows, row => "{row.filing.number}", @columns, default_sort: "-filing.number")

  if filings.is_empty() {
    <p class="empty">"There are no filings to show yet."</p>
    return
  }

  <data_table.Search table={@table} label="Search the docket"/>
  <data_table.Table table={@table} label="Docket">
    view cell(row, field) {
      match field {
        "filing.title" => <div class="filing-cell">
          <FilingLink
            case_id={case_id}
            number={row.filing.number}
            title={row.filing.title}
            audience={row.filing.audience}
            struck_by={row.filing.struck_by}
          />
          if row.filing.responds_to is some(earlier) {
            <small><RespondsTo case_id={case_id} earlier={earlier}/></small>
          }
        </div>
        "byline.author" => <BylineCell byline={row.byline}/>
        "filing.filed_on" => "{locale.date(row.filing.filed_on)}"
        else => "{@table.cell_text(row, field)}"
      }
    }
  </data_table.Table>
  if @table.page_count > 1 { <data_table.Footer table={@table}/> }
}
