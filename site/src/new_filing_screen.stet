// The form for a filing, beside the service list that it would get.
import calls
import router
import widgets/toasts
import ../../src/cases { Heading }
import ../../src/filings { Audience, Body, NewFiling, Title }
import ./filing_parts { BackToCase }
import ./forms { Field }
import ./layout { Shell }
import ./service_views { ServiceList }

view NewFilingScreen(id: Text) at "/cases/{id}/new-filing" in Shell {
  live case = await Server.cases.heading(id)
  live ordinary_list = await Server.filings.preview(id, :everyone)
  live lawyers_list = await Server.filings.preview(id, :lawyers_only)
  live ordinary = calls.deciding_on(@ordinary_list)
  live for_lawyers = calls.deciding_on(@lawyers_list)
  var audience = Audience.everyone

  fn file(new: NewFiling) {
    seen = if new.audience is :everyone { @ordinary.seen } else { @for_lawyers.seen }
    number = await Server.filings.enter(id, seen, new)
    toasts.show("Filed as no. {number}.", kind: :success)
    router.replace("/cases/{id}/filings/{number}")
  }

  <title>"New filing"</title>
  <BackToCase id={id} title={@case.caption.title}/>
  <h1>"New filing"</h1>
  <div class="with-aside">
    // allow(unchecked-edit): this only adds a filing, and replaces nothing.
    <form key={id} on.submit={await file(form)}>
      <DocumentFields case={@case}/>
      if @case.standing is :counsel {
        <AudienceChoice on.choose={@audience = value}/>
      } else {
        <input type="hidden" name="audience" value="everyone"/>
      }
      <div class="spread">
        <p class="muted">"A filing can't be changed or taken back."</p>
        <button class="primary">"File and serve"</button>
      </div>
    </form>
    <aside class="card stack">
      <hgroup>
        <h2>"Who will be served"</h2>
        <p>"A party with no recipient is flagged for the clerk."</p>
      </hgroup>
      <ServiceList lines={if @audience is :everyone { @ordinary_list } else { @lawyers_list }}/>
    </aside>
  </div>
}

view DocumentFields(case: Heading) {
  <label>
    "On behalf of"
    <select name="party_id">
      for party in case.may_file_for { <option value={party.id}>{party.name}</option> }
    </select>
  </label>
  <Field
    label="Title"
    name="title"
    placeholder="Motion to extend time"
    required
    autocomplete="off"
  />
  <div class="field">
    <label>"Text" <textarea name="text" required style.min-height="14rem"></textarea></label>
  </div>
}

// Neither is chosen at first, so that nothing reaches the parties by an oversight.
view AudienceChoice(on.choose: Audience) {
  <fieldset name="audience">
    <legend>"Who may read it"</legend>
    <label>
      <input
        type="radio"
        name="audience"
        value="everyone"
        required
        on.change={on.choose(:everyone)}
      />
      "Everyone in the case"
    </label>
    <label>
      <input
        type="radio"
        name="audience"
        value="lawyers_only"
        required
        on.change={on.choose(:lawyers_only)}
      />
      "Lawyers only"
    </label>
    <small class="muted">
      "A lawyers-only filing opens to every side's current lawyers and to the clerk, but never to a party, even your own client."
    </small>
  </fieldset>
}
