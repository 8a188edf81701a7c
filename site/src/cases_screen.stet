// The first screen, which lists the cases that this person may see.
import icons { Icon }
import locale
import router
import extra/data_table { column }
import ../../src/account
import ../../src/cases { ListedCase }
import ./forms { Field, FormButtons, FormDialog }
import ./layout { Shell }
import ./wording

view CasesScreen() at "/" in Shell {
  live me = await Server.account.me()
  live listed = await Server.cases.list()
  var is_opening = false

  <title>"Cases"</title>
  <header>
    <h1>"Cases"</h1>
    if @me.is_clerk {
      <button class="primary" on.click={@is_opening = true}>
        <Icon name={icons.plus}/>"Open a case"
      </button>
    }
  </header>
  if not @listed.is_empty() {
    <CaseTable listed={@listed}/>
  } else if @me.is_clerk {
    <p class="empty">
      "There are no cases yet. Open one, and then record its parties and their lawyers."
    </p>
  } else {
    <p class="empty">
      "No case names you yet. Give the clerk the email address that you signed in with, and your cases will appear here."
    </p>
  }
  if @is_opening { <NewCaseDialog on.close={@is_opening = false}/> }
}

view CaseTable(listed: List<ListedCase>) {
  live columns = [
    column("caption.title", "Case", cell_class: "wrap"),
    column("caption.number", "Number"),
    column("standing", "Your part"),
    column("filings", "Filings"),
    column("last_filed", "Last filed"),
    column("is_closed", "Status"),
  ]
  live table = data_table.table(listed, case => case.id, @columns, default_sort: "-caption.number")

  <data_table.Search table={@table} label="Search cases"/>
  <data_table.Table table={@table} label="Cases">
    view cell(case, field) {
      match field {
        "caption.title" => <a class="row-link case-name" href="/cases/{case.id}">
          {case.caption.title}
        </a>
        "standing" => "{wording.standing_label(case.standing)}"
        "is_closed" => <span class="status" class.success={not case.is_closed}>
          if case.is_closed { "Closed" } else { "Open" }
        </span>
        "last_filed" => "{case.last_filed.map(day => locale.date(day)) else ""}"
        else => "{@table.cell_text(case, field)}"
      }
    }
  </data_table.Table>
  if @table.page_count > 1 { <data_table.Footer table={@table}/> }
}

view NewCaseDialog(on.close) {
  <FormDialog heading="Open a case" on.close={on.close()}>
    <form
      on.submit={
        id = await Server.cases.open(form)
        router.push("/cases/{id}?section=parties")
      }
    >
      <Field label="Case number" name="number" placeholder="27-CV-0142" required autofocus/>
      <Field label="Title" name="title" placeholder="Plaintiff v. Defendant" required/>
      <FormButtons submit="Open case" on.cancel={on.close()}/>
    </form>
  </FormDialog>
}
