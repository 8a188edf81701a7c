// The filings that have been served on this person.
import locale
import extra/data_table { column }
import ../../src/inbox { ServedCopy }
import ./filing_parts { FilingLink }
import ./layout { Shell }

view InboxScreen() at "/inbox" in Shell {
  live copies = await Server.inbox.list()

  <title>"Served on you"</title>
  <hgroup>
    <h1>"Served on you"</h1>
    <p>"Your copy of each filing whose service list names you."</p>
  </hgroup>
  if @copies.is_empty() {
    <p class="empty">
      "Nothing has been served on you. If you have a lawyer, your copies go to them."
    </p>
  } else {
    <CopyTable copies={@copies}/>
  }
}

view CopyTable(copies: List<ServedCopy>) {
  live columns = [
    column("title", "Filing", cell_class: "wrap"),
    column("caption.title", "Case", cell_class: "wrap", also_shows: ["caption.number"]),
    column("filer_name", "Filed by"),
    column("served.moment", "Served"),
  ]
  live table = data_table.table(copies, it => "{it.case_id} {it.number}", @columns)

  <data_table.Search table={@table} label="Search your copies"/>
  <data_table.Table table={@table} label="Your copies">
    view cell(it, field) {
      match field {
        "title" => <div class="row">
          <FilingLink
            case_id={it.case_id}
            number={it.number}
            title={it.title}
            audience={it.audience}
          />
          if it.is_new { <span class="badge primary">"New"</span> }
        </div>
        "caption.title" => <div class="two-lines">
          {it.caption.title}<small>{it.caption.number}</small>
        </div>
        "served.moment" => "{locale.date(it.served.day)}"
        else => "{@table.cell_text(it, field)}"
      }
    }
  </data_table.Table>
  if @table.page_count > 1 { <data_table.Footer table={@table}/> }
}
