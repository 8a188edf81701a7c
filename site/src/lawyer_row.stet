// One lawyer on a party's card, with their dates.
import calls
import icons { Icon }
import locale
import widgets/dialog
import widgets/menus { MenuItem }
import ../../src/counsel { AppearanceId }
import ../../src/roster { ListedLawyer }
import ./counsel_dialogs { DatesDialog }

pub view LawyerRow(which: AppearanceId, lawyer: ListedLawyer, may_change: Bool) {
  <li class="lawyer">
    <div>
      <b>{lawyer.profile.name}</b>
      if lawyer.profile.firm is some(firm) { <span class="muted">" · {firm}"</span> }
      <small>{dates(lawyer)}</small>
    </div>
    match lawyer.stage {
      :upcoming => <span class="badge">"Upcoming"</span>
      :acting => <span class="badge success">"Of record"</span>
      :ended => <span class="badge">"Left"</span>
    }
    if may_change { <LawyerMenu which={which} lawyer={lawyer}/> }
  </li>
}

fn dates(lawyer: ListedLawyer) -> Text {
  start_verb = if lawyer.stage is :upcoming { "Starts" } else { "Started" }
  start = "{start_verb} {locale.date(lawyer.term.starts)}"
  stops = lawyer.term.stops else return start
  stop_verb = if lawyer.stage is :ended { "stopped" } else { "stops" }
  "{start}, {stop_verb} {locale.date(stops)}"
}

view LawyerMenu(which: AppearanceId, lawyer: ListedLawyer) {
  live decision = calls.deciding_on(lawyer.term)
  var is_editing = false

  fn strike() {
    question = "Strike the entry for {lawyer.profile.name}?"
    detail = "Only do this if it was made by mistake. If they've left, give them a stop date."
    if await dialog.confirm(question, detail: detail, accept: "Strike", is_destructive: true) {
      await Server.counsel.strike(which, @decision.seen)
    }
  }

  <menus.Menu class="ghost icon" aria-label="Actions for {lawyer.profile.name}">
    view label() { <Icon name={icons.ellipsis}/> }
    <MenuItem on.click={@is_editing = true}>"Stop, or change dates"</MenuItem>
    <MenuItem on.click={await strike()}>"Strike this entry"</MenuItem>
  </menus.Menu>
  if @is_editing {
    <DatesDialog which={which} lawyer={lawyer} on.close={@is_editing = false}/>
  }
}
