// A clerk's form for an order or a notice, beside the service list that it would get.
import ../../src/cases
import ../../src/clerk_filings { NewCourtFiling }
import ../../src/docket
import ./filing_fields {
  AudienceChoice, ClerksSubmit, DocumentFields, RespondsToField, StrikeField,
}
import ./filing_form { FilingFrame, list_preview, show_saved }
import ./forms { Field }
import ./layout { Shell }

view CourtFilingScreen(id: Text, strikes: Int? = none) at "/cases/{id}/new-order" in Shell {
  live case = await Server.cases.heading(id)
  live earlier = await Server.docket.list(id)
  live ordinary_list = await Server.clerk_filings.preview(id, :everyone)
  live lawyers_list = await Server.clerk_filings.preview(id, :lawyers_only)
  live preview = list_preview(@ordinary_list, @lawyers_list)

  fn enter(new: NewCourtFiling) {
    number = await Server.clerk_filings.enter_for_court(id, @preview.seen(new.audience), new)
    show_saved(id, number, "Entered")
  }

  <FilingFrame heading="New order or notice" case={@case} preview={@preview}>
    // allow(unchecked-edit): this only adds a filing, and replaces nothing.
    <form key="{id} {strikes else 0}" on.submit={await enter(form)}>
      <KindFields/>
      <RespondsToField case_id={id}/>
      <StrikeField earlier={@earlier} initial={strikes}/>
      <DocumentFields example_title="Scheduling order"/>
      <AudienceChoice on.choose={@preview.choose(value)}/>
      <ClerksSubmit/>
    </form>
  </FilingFrame>
}

view KindFields() {
  var kind = "order"

  <div class="pair">
    <div class="field">
      <label>
        "Kind"
        <select name="kind" on.change={@kind = value}>
          <option value="order">"Order"</option>
          <option value="notice">"Notice"</option>
        </select>
      </label>
    </div>
    if @kind == "order" {
      <Field label="Judge" name="kind.order" placeholder="Judge Amari" required/>
    }
  </div>
}
