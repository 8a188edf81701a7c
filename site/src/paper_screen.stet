// A clerk's form for a filing that came on paper, beside the service list that it would get.
import ../../src/cases
import ../../src/clerk_filings { NewPaper, Signers }
import ./filing_fields { AudienceChoice, ClerksSubmit, DocumentFields, RespondsToField }
import ./filing_form { FilingFrame, list_preview, show_saved }
import ./forms { Field }
import ./layout { Shell }

view PaperScreen(id: Text) at "/cases/{id}/new-paper" in Shell {
  live case = await Server.cases.heading(id)
  live signers = await Server.clerk_filings.signers(id)
  live ordinary_list = await Server.clerk_filings.preview(id, :everyone)
  live lawyers_list = await Server.clerk_filings.preview(id, :lawyers_only)
  live preview = list_preview(@ordinary_list, @lawyers_list)

  fn enter(new: NewPaper) {
    number = await Server.clerk_filings.enter_paper(id, @preview.seen(new.audience), new)
    show_saved(id, number, "Entered")
  }

  <FilingFrame heading="Filing received on paper" case={@case} preview={@preview}>
    // allow(unchecked-edit): this only adds a filing, and replaces nothing.
    <form key={id} on.submit={await enter(form)}>
      <SignerFields parties={@signers}/>
      <Field
        label="Received on"
        name="received"
        type="date"
        value={@case.today}
        hint="Today, or up to 30 days before."
        required
      />
      <RespondsToField case_id={id}/>
      <DocumentFields example_title="Answer"/>
      <AudienceChoice on.choose={@preview.choose(value)}/>
      <ClerksSubmit/>
    </form>
  </FilingFrame>
}

// No party is chosen at first, so that a paper isn't put down to the wrong one by an oversight.
view SignerFields(parties: List<Signers>) {
  var party_id = ""
  live lawyers = parties.first_where(it => it.party_id == @party_id)?.lawyers else []

  <div class="pair">
    <div class="field">
      <label>
        "On behalf of"
        <select name="party_id" required on.change={@party_id = value}>
          <option value="">"Choose a party"</option>
          for party in parties {
            <option value={party.party_id}>{party.party_name}</option>
          }
        </select>
      </label>
    </div>
    <div class="field">
      <label>
        "Signed by"
        <select name="lawyer_id" key={@party_id}>
          <option value="">"The party, without a lawyer"</option>
          for lawyer in @lawyers { <option value={lawyer.id}>{lawyer.name}</option> }
        </select>
      </label>
    </div>
  </div>
}
