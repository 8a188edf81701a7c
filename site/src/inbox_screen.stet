// The filings that have been served on this person.
import fields
import locale
import extra/data_table { column }
import ../../src/inbox { ServedCopy }
import ./filing_parts { BylineCell, FilingLink, RespondsTo }
import ./layout { Shell }
import ./wording { Byline }

view InboxScreen() at "/inbox" in Shell {
  live copies = await Server.inbox.list()

  <title>"Served on you"</title>
  <hgroup>
    <h1>"Served on you"</h1>
    <p>"Your copy of each filing whose service list names you."</p>
  </hgroup>
  if @copies.is_empty() {
    <p class="empty">
      "Nothing has been served on you. If you have a lawyer, your copies go to them."
    </p>
  } else {
    <CopyTable copies={@copies}/>
  }
}

// The table sorts and searches by a row's fields, so the byline's words have to be among them.
data Row { filing: ServedCopy, byline: Byline }

Row is fields.Fields

view CopyTable(copies: List<ServedCopy>) {
  live rows = copies.map(it => Row { filing: it, byline: wording.byline(it.kind, it.filer_name) })
  live columns = [
    column("filing.title", "Filing", cell_class: "wrap"),
    column("filing.caption.title", "Case", cell_class: "wrap", also_shows: [
      "filing.caption.number",
    ]),
    column("byline.author", "Filed by", cell_class: "wrap", also_shows: ["byline.details"]),
    column("filing.served.moment", "Served"),
  ]
  live table = data_table.table(@rows, row => "{row.filing.case_id} {row.filing.number}", @columns)

  <data_table.Search table={@table} label="Search your copies"/>
  <data_table.Table table={@table} label="Your copies">
    view cell(row, field) {
      it = row.filing
      match field {
        "filing.title" => <div class="filing-cell">
          <div class="row">
            <FilingLink
              case_id={it.case_id}
              number={it.number}
              title={it.title}
              audience={it.audience}
              struck_by={it.struck_by}
            />
            if it.is_new { <span class="badge primary">"New"</span> }
          </div>
          if it.responds_to is some(earlier) {
            <small><RespondsTo case_id={it.case_id} earlier={earlier}/></small>
          }
        </div>
        "filing.caption.title" => <div class="two-lines">
          {it.caption.title}<small>{it.caption.number}</small>
        </div>
        "byline.author" => <BylineCell byline={row.byline}/>
        "filing.served.moment" => "{locale.date(it.served.day)}"
        else => "{@table.cell_text(row, field)}"
      }
    }
  </data_table.Table>
  if @table.page_count > 1 { <data_table.Footer table={@table}/> }
}
