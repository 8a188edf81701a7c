// A clerk's form for an order or a notice, beside the service list that it would get.
import calls
import router
import widgets/toasts
import ../../src/cases
import ../../src/clerk_filings { NewCourtFiling }
import ../../src/filings { Audience }
import ./filing_fields { AudienceChoice, DocumentFields, ListPreview }
import ./filing_parts { BackToCase }
import ./forms { Field }
import ./layout { Shell }

view CourtFilingScreen(id: Text) at "/cases/{id}/new-order" in Shell {
  live case = await Server.cases.heading(id)
  live ordinary_list = await Server.clerk_filings.preview(id, :everyone)
  live lawyers_list = await Server.clerk_filings.preview(id, :lawyers_only)
  live ordinary = calls.deciding_on(@ordinary_list)
  live for_lawyers = calls.deciding_on(@lawyers_list)
  var audience = Audience.everyone

  fn enter(new: NewCourtFiling) {
    seen = if new.audience is :everyone { @ordinary.seen } else { @for_lawyers.seen }
    number = await Server.clerk_filings.enter_for_court(id, seen, new)
    toasts.show("Entered as no. {number}.", kind: :success)
    router.replace("/cases/{id}/filings/{number}")
  }

  <title>"New order or notice"</title>
  <BackToCase id={id} title={@case.caption.title}/>
  <h1>"New order or notice"</h1>
  <div class="with-aside">
    // allow(unchecked-edit): this only adds a filing, and replaces nothing.
    <form key={id} on.submit={await enter(form)}>
      <KindFields/>
      <DocumentFields example_title="Scheduling order"/>
      <AudienceChoice on.choose={@audience = value}/>
      <div class="spread">
        <p class="muted">"It will name you as its clerk, and can't be changed."</p>
        <button class="primary">"Enter and serve"</button>
      </div>
    </form>
    <ListPreview lines={if @audience is :everyone { @ordinary_list } else { @lawyers_list }}/>
  </div>
}

view KindFields() {
  var kind = "order"

  <div class="pair">
    <div class="field">
      <label>
        "Kind"
        <select name="kind" on.change={@kind = value}>
          <option value="order">"Order"</option>
          <option value="notice">"Notice"</option>
        </select>
      </label>
    </div>
    if @kind == "order" {
      <Field label="Judge" name="kind.order" placeholder="Judge Amari" required/>
    }
  </div>
}
