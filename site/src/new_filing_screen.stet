// The form for a filing, beside the service list that it would get.
import ../../src/cases
import ../../src/filings { NewFiling }
import ./filing_fields { AudienceChoice, DocumentFields, RespondsToField }
import ./filing_form { FilingFrame, list_preview, show_saved }
import ./layout { Shell }

view NewFilingScreen(id: Text) at "/cases/{id}/new-filing" in Shell {
  live case = await Server.cases.heading(id)
  live ordinary_list = await Server.filings.preview(id, :everyone)
  live lawyers_list = await Server.filings.preview(id, :lawyers_only)
  live preview = list_preview(@ordinary_list, @lawyers_list)

  fn file(new: NewFiling) {
    number = await Server.filings.enter(id, @preview.seen(new.audience), new)
    show_saved(id, number, "Filed")
  }

  <FilingFrame heading="New filing" case={@case} preview={@preview}>
    // allow(unchecked-edit): this only adds a filing, and replaces nothing.
    <form key={id} on.submit={await file(form)}>
      <label>
        "On behalf of"
        <select name="party_id">
          for party in @case.may_file_for { <option value={party.id}>{party.name}</option> }
        </select>
      </label>
      <RespondsToField case_id={id}/>
      <DocumentFields example_title="Motion to extend time"/>
      if @case.standing is :counsel {
        <AudienceChoice is_for_lawyer={true} on.choose={@preview.choose(value)}/>
      } else {
        <input type="hidden" name="audience" value="everyone"/>
      }
      <div class="spread">
        <p class="muted">"A filing can't be changed or taken back."</p>
        <button class="primary">"File and serve"</button>
      </div>
    </form>
  </FilingFrame>
}
