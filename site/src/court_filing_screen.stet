// A clerk's form for an order or a notice, beside the service list that it would get.
import calls
import router
import widgets/combobox
import widgets/toasts
import ../../src/cases
import ../../src/clerk_filings { NewCourtFiling }
import ../../src/docket { DocketRow }
import ../../src/filings { Audience }
import ./filing_fields {
  AudienceChoice, DocumentFields, ListPreview, RespondsToField, matching, option_for,
}
import ./filing_parts { BackToCase }
import ./forms { Field }
import ./layout { Shell }

view CourtFilingScreen(id: Text, strikes: Int? = none) at "/cases/{id}/new-order" in Shell {
  live case = await Server.cases.heading(id)
  live earlier = await Server.docket.list(id)
  live ordinary_list = await Server.clerk_filings.preview(id, :everyone)
  live lawyers_list = await Server.clerk_filings.preview(id, :lawyers_only)
  live ordinary = calls.deciding_on(@ordinary_list)
  live for_lawyers = calls.deciding_on(@lawyers_list)
  var audience = Audience.everyone

  fn enter(new: NewCourtFiling) {
    seen = if new.audience is :everyone { @ordinary.seen } else { @for_lawyers.seen }
    number = await Server.clerk_filings.enter_for_court(id, seen, new)
    toasts.show("Entered as no. {number}.", kind: :success)
    router.replace("/cases/{id}/filings/{number}")
  }

  <title>"New order or notice"</title>
  <BackToCase id={id} title={@case.caption.title}/>
  <h1>"New order or notice"</h1>
  <div class="with-aside">
    // allow(unchecked-edit): this only adds a filing, and replaces nothing.
    <form key="{id} {strikes else 0}" on.submit={await enter(form)}>
      <KindFields/>
      <RespondsToField case_id={id}/>
      <StrikeField earlier={@earlier} initial={strikes}/>
      <DocumentFields example_title="Scheduling order"/>
      <AudienceChoice on.choose={@audience = value}/>
      <div class="spread">
        <p class="muted">"It will name you as its clerk, and can't be changed."</p>
        <button class="primary">"Enter and serve"</button>
      </div>
    </form>
    <ListPreview lines={if @audience is :everyone { @ordinary_list } else { @lawyers_list }}/>
  </div>
}

view KindFields() {
  var kind = "order"

  <div class="pair">
    <div class="field">
      <label>
        "Kind"
        <select name="kind" on.change={@kind = value}>
          <option value="order">"Order"</option>
          <option value="notice">"Notice"</option>
        </select>
      </label>
    </div>
    if @kind == "order" {
      <Field label="Judge" name="kind.order" placeholder="Judge Amari" required/>
    }
  </div>
}

view StrikeField(earlier: List<DocketRow>, initial: Int?) {
  var typed = ""

  <div class="field">
    <label for="strikes">"Filing to strike, if any"</label>
    <combobox.SearchableSelect
      id="strikes"
      name="strikes"
      options={matching(earlier.filter(it => it.struck_by is none), @typed)}
      initial={earlier.first_where(it => it.number == initial).map(option_for)}
      placeholder="Search by number or title"
      on.search={@typed = value}
    />
    <small class="warning">
      "Striking can't be undone, and can't recall a copy that's been read or posted. An order or a notice that strikes is for everyone, so don't quote the filing in it."
    </small>
  </div>
}
