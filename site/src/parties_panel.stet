// A case's parties, each with their lawyers.
import calls
import icons { Icon }
import widgets/dialog
import widgets/menus { MenuItem }
import ../../src/cases { Heading }
import ../../src/counsel { AppearanceId }
import ../../src/parties { PartyDetails }
import ../../src/roster { ListedParty }
import ./counsel_dialogs { AppointDialog }
import ./lawyer_row { LawyerRow }
import ./party_dialogs { EditPartyDialog, NewPartyDialog }
import ./service_views { ServiceText }
import ./timeline { Timeline }

pub view PartiesPanel(case: Heading, listed: List<ListedParty>) {
  var is_adding = false

  if listed.is_empty() { <p class="empty">"No parties have been recorded yet."</p> }
  if listed.any(party => not party.lawyers.is_empty()) {
    <Timeline parties={listed} today={case.today}/>
  }
  <div class="parties">
    for party in listed { <PartyCard case={case} party={party}/> }
  </div>
  if case.standing is :clerk {
    <div>
      <button class="primary" on.click={@is_adding = true}>
        <Icon name={icons.plus}/>"Add a party"
      </button>
    </div>
  }
  if @is_adding {
    <NewPartyDialog case_id={case.id} on.close={@is_adding = false}/>
  }
}

view PartyCard(case: Heading, party: ListedParty) {
  var is_appointing = false

  <article class="card stack party">
    <div class="spread">
      <div>
        <p class="eyebrow">{party.side.label}</p>
        <h2>{party.name}</h2>
      </div>
      if party.details is some(details) {
        <PartyMenu case_id={case.id} party_id={party.id} details={details}/>
      }
    </div>
    if party.service is some(service) { <ServiceText service={service}/> }
    if not party.lawyers.is_empty() {
      <ul class="list">
        for lawyer in party.lawyers {
          which = AppearanceId { case_id: case.id, party_id: party.id, id: lawyer.appearance_id }
          <LawyerRow which={which} lawyer={lawyer} may_change={case.standing is :clerk}/>
        }
      </ul>
    }
    if case.standing is :clerk {
      <div>
        <button
          class="small"
          aria-label="Add a lawyer for {party.name}"
          on.click={@is_appointing = true}
        >
          <Icon name={icons.plus}/>"Add a lawyer"
        </button>
      </div>
    }
    if @is_appointing {
      <AppointDialog case={case} party={party} on.close={@is_appointing = false}/>
    }
  </article>
}

view PartyMenu(case_id: Text, party_id: Text, details: PartyDetails) {
  live decision = calls.deciding_on(details)
  var is_editing = false

  fn remove() {
    detail = "Only do this if they were entered by mistake."
    if await dialog.confirm(
      "Remove {details.name}?",
      detail: detail,
      accept: "Remove",
      is_destructive: true,
    ) {
      await Server.parties.remove(case_id, party_id, @decision.seen)
    }
  }

  <menus.Menu class="ghost icon" aria-label="Actions for {details.name}">
    view label() { <Icon name={icons.ellipsis}/> }
    <MenuItem on.click={@is_editing = true}>"Edit name, account or address"</MenuItem>
    <MenuItem on.click={await remove()}>"Remove from the case"</MenuItem>
  </menus.Menu>
  if @is_editing {
    <EditPartyDialog
      case_id={case_id}
      party_id={party_id}
      details={details}
      on.close={@is_editing = false}
    />
  }
}
