// The form for a filing, beside the service list that it would get.
import calls
import router
import widgets/toasts
import ../../src/cases
import ../../src/filings { Audience, Body, NewFiling, Title }
import ./filing_fields { AudienceChoice, DocumentFields, ListPreview, RespondsToField }
import ./filing_parts { BackToCase }
import ./layout { Shell }

view NewFilingScreen(id: Text) at "/cases/{id}/new-filing" in Shell {
  live case = await Server.cases.heading(id)
  live ordinary_list = await Server.filings.preview(id, :everyone)
  live lawyers_list = await Server.filings.preview(id, :lawyers_only)
  live ordinary = calls.deciding_on(@ordinary_list)
  live for_lawyers = calls.deciding_on(@lawyers_list)
  var audience = Audience.everyone

  fn file(new: NewFiling) {
    seen = if new.audience is :everyone { @ordinary.seen } else { @for_lawyers.seen }
    number = await Server.filings.enter(id, seen, new)
    toasts.show("Filed as no. {number}.", kind: :success)
    router.replace("/cases/{id}/filings/{number}")
  }

  <title>"New filing"</title>
  <BackToCase id={id} title={@case.caption.title}/>
  <h1>"New filing"</h1>
  <div class="with-aside">
    // allow(unchecked-edit): this only adds a filing, and replaces nothing.
    <form key={id} on.submit={await file(form)}>
      <label>
        "On behalf of"
        <select name="party_id">
          for party in @case.may_file_for { <option value={party.id}>{party.name}</option> }
        </select>
      </label>
      <RespondsToField case_id={id}/>
      <DocumentFields example_title="Motion to extend time"/>
      if @case.standing is :counsel {
        <AudienceChoice is_for_lawyer={true} on.choose={@audience = value}/>
      } else {
        <input type="hidden" name="audience" value="everyone"/>
      }
      <div class="spread">
        <p class="muted">"A filing can't be changed or taken back."</p>
        <button class="primary">"File and serve"</button>
      </div>
    </form>
    <ListPreview lines={if @audience is :everyone { @ordinary_list } else { @lawyers_list }}/>
  </div>
}
