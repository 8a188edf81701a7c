// The forms that add a party, and that change one.
import editing { Draft }
import ../../src/parties { PartyDetails, Side }
import ./account_pickers { AccountPicker }
import ./forms { Field, FormButtons, FormDialog }

pub view NewPartyDialog(case_id: Text, on.close) {
  var draft = Draft<PartyDetails>.blank().preset((edit new) => new.side.set(:plaintiff))

  <FormDialog heading="New party" on.close={on.close()}>
    <form
      edits={edit @draft}
      key={case_id}
      on.submit={
        _ = await Server.parties.add(case_id, form)
        on.close()
      }
    >
      <PartyFields party={edit @draft} saved_account={none}/>
      <FormButtons submit="Add party" on.cancel={on.close()}/>
    </form>
  </FormDialog>
}

pub view EditPartyDialog(case_id: Text, party_id: Text, details: PartyDetails, on.close) {
  var draft = Draft.of(details)

  <FormDialog heading="Edit {details.name}" on.close={on.close()}>
    <form
      edits={edit @draft}
      key={party_id}
      on.submit={
        await Server.parties.update(case_id, party_id, form)
        on.close()
      }
    >
      <PartyFields party={edit @draft} saved_account={details.account_id}/>
      <FormButtons submit="Save" on.cancel={on.close()}/>
    </form>
  </FormDialog>
}

view PartyFields(edit party: Draft<PartyDetails>, saved_account: Text?) {
  <Field label="Name" value={edit @party.name} required autofocus autocomplete="off"/>
  <label>
    "Side"
    <select value={edit @party.side}>
      for side in Side.all { <option value={side.name}>{side.label}</option> }
    </select>
  </label>
  <AccountPicker account_id={edit @party.account_id} saved_id={saved_account}/>
  <Field
    label="Postal address"
    hint="Copies are posted here if they have neither a lawyer nor an account."
    value={edit @party.address}
    autocomplete="off"
  />
}
