// The forms that record a lawyer for a party, and that change their dates.
import editing { Draft }
import ../../src/cases { Heading }
import ../../src/counsel { AppearanceId, Appointment, Term }
import ../../src/roster { ListedLawyer, ListedParty }
import ./account_pickers { LawyerPicker }
import ./forms { Field, FormButtons, FormDialog }

const stop_hint = "Their first day off the case, if it's known."

pub view AppointDialog(case: Heading, party: ListedParty, on.close) {
  live replaceable = party.lawyers.filter(it => it.stage is not :ended)

  fn appoint(lawyer_id: Text, term: Term, replaces: Text?) {
    _ = await Server.counsel.appoint(case.id, party.id, Appointment { lawyer_id, term, replaces })
    await on.close()
  }

  <FormDialog heading="A lawyer for {party.name}" on.close={on.close()}>
    // allow(unchecked-edit): today's date is only a suggestion for a new entry.
    <form on.submit={await appoint(form)}>
      <LawyerPicker/>
      <div class="pair">
        <Field label="Starts on" name="starts" type="date" value={case.today} required/>
        <Field label="Stops on" name="stops" type="date" hint={stop_hint}/>
      </div>
      if not @replaceable.is_empty() {
        <label>
          "In place of"
          <select name="replaces">
            <option value="">"Nobody: they join as co-counsel"</option>
            for lawyer in @replaceable {
              <option value={lawyer.appearance_id}>{lawyer.profile.name}</option>
            }
          </select>
        </label>
      }
      <FormButtons submit="Record" on.cancel={on.close()}/>
    </form>
  </FormDialog>
}

pub view DatesDialog(which: AppearanceId, lawyer: ListedLawyer, on.close) {
  var draft = Draft.of(lawyer.term)

  <FormDialog heading="Dates for {lawyer.profile.name}" on.close={on.close()}>
    <form
      edits={edit @draft}
      key={which.id}
      on.submit={
        await Server.counsel.change_dates(which, form)
        on.close()
      }
    >
      <div class="pair">
        <Field label="Starts on" type="date" value={edit @draft.starts} required/>
        <Field label="Stops on" type="date" value={edit @draft.stops} hint={stop_hint} autofocus/>
      </div>
      <FormButtons submit="Save" on.cancel={on.close()}/>
    </form>
  </FormDialog>
}
