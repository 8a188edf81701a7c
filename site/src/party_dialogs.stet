// The forms that add a party, and that change one.
import editing { Draft }
import ../../src/parties { PartyDetails, Side }
import ./account_pickers { AccountPicker }
import ./forms { Field, FormButtons, FormDialog }

pub view NewPartyDialog(case_id: Text, on.close) {
  var draft = Draft<PartyDetails>.blank().preset((edit new) => new.side.set(:plaintiff))

  <FormDialog heading="New party" on.close={on.close()}>
    <form
      edits={edit @draft}
      key={case_id}
      on.submit={
        _ = await Server.parties.add(case_id, form)
        on.close()
      }
    >
      <PartyFields party={edit @draft} saved_account={none}/>
      <FormButtons submit="Add party" on.cancel={on.close()}/>
    </form>
  </FormDialog>
}

pub view EditPartyDialog(case_id: Text, party_id: Text, details: PartyDetails, on.close) {
  var draft = Draft.of(details)
  live must_explain = Server.parties.must_explain_address(case_id, party_id)

  <FormDialog heading="Edit {details.name}" on.close={on.close()}>
    <form
      edits={edit @draft}
      key={party_id}
      on.submit={
        await Server.parties.update(case_id, party_id, form)
        on.close()
      }
    >
      <PartyFields party={edit @draft} saved_account={details.account_id}/>
      if @must_explain == true
          and details.address is some(address)
          and @draft.address.text() != address {
        <AddressQuestion key={address} address={address}/>
      }
      <FormButtons submit="Save" on.cancel={on.close()}/>
    </form>
  </FormDialog>
}

view PartyFields(edit party: Draft<PartyDetails>, saved_account: Text?) {
  <Field label="Name" value={edit @party.name} required autofocus autocomplete="off"/>
  <label>
    "Side"
    <select value={edit @party.side}>
      for side in Side.all { <option value={side.name}>{side.label}</option> }
    </select>
  </label>
  <AccountPicker account_id={edit @party.account_id} saved_id={saved_account}/>
  <Field
    label="Postal address"
    hint="Copies are posted here if they have neither a lawyer nor an account."
    value={edit @party.address}
    autocomplete="off"
  />
}

// Neither is chosen at first, since only the clerk can tell whether the party has their copies.
view AddressQuestion(address: Str) {
  <fieldset name="why">
    <legend>"Copies were served by post at {address}. Why is it changing?"</legend>
    <label><input type="radio" name="why" value="moved" required/>"They moved"</label>
    <label>
      <input type="radio" name="why" value="was_wrong" required/>"The address was wrong"
    </label>
    <small class="muted">
      "If it was wrong, those copies are flagged on the desk, to be served again."
    </small>
  </fieldset>
}
