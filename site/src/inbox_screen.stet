// The filings that have been served on this person.
import locale
import extra/data_table { column }
import ../../src/inbox { ServedCopy }
import ./filing_table { BylineCell, FilingCell, Row, byline_column }
import ./layout { Shell }
import ./wording

view InboxScreen() at "/inbox" in Shell {
  live copies = await Server.inbox.list()

  <title>"Served on you"</title>
  <hgroup>
    <h1>"Served on you"</h1>
    <p>"Your copy of each filing whose service list names you."</p>
  </hgroup>
  if @copies.is_empty() {
    <p class="empty">
      "Nothing has been served on you. If you have a lawyer, your copies go to them."
    </p>
  } else {
    <CopyTable copies={@copies}/>
  }
}

view CopyTable(copies: List<ServedCopy>) {
  live rows = copies.map(it => Row { filing: it, byline: wording.byline(it.kind, it.filer_name) })
  live columns = [
    column("filing.title", "Filing", cell_class: "wrap"),
    column("filing.caption.title", "Case", cell_class: "wrap", also_shows: [
      "filing.caption.number",
    ]),
    byline_column(),
    column("filing.served.moment", "Served"),
  ]
  live table = data_table.table(@rows, row => "{row.filing.case_id} {row.filing.number}", @columns)

  <data_table.Search table={@table} label="Search your copies"/>
  <data_table.Table table={@table} label="Your copies">
    view cell(row, field) {
      it = row.filing
      match field {
        "filing.title" => <FilingCell
          case_id={it.case_id}
          number={it.number}
          title={it.title}
          audience={it.audience}
          struck_by={it.struck_by}
          responds_to={it.responds_to}
          is_new={it.is_new}
        />
        "filing.caption.title" => <div class="two-lines">
          {it.caption.title}<small>{it.caption.number}</small>
        </div>
        "byline.author" => <BylineCell byline={row.byline}/>
        "filing.served.moment" => "{locale.date(it.served.day)}"
        else => "{@table.cell_text(row, field)}"
      }
    }
  </data_table.Table>
  if @table.page_count > 1 { <data_table.Footer table={@table}/> }
}
