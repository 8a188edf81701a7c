// Scenes in which a clerk has a case of their own, or once had. The suit's clerk is a neutral one.
import calls { Edit, ExportCall, Seen }
import test_tabs { css }
import server/scenarios { TestClient, checkpoint, kill, start, wait }
import ./account { signed_in }
import ./cases
import ./counsel
import ./court_settings { Settings }
import ./docket
import ./follow_ups
import ./gaps
import ./main { play }
import ./model/party { march_term }
import ./parties { PartyDetails }
import ./people { Account, id_of, invited }
import ./roles { Role }
import ./roster
import ./scenes {
  Motion, Suit, after_lees_motion, desk_rows, enrolled, lees_suit, move_court, new_suit, open_tasks,
}

with scenarios

// ## A clerk whom a case has named

fn expect_cant_open(suit: Suit, clerk: TestClient) {
  expect not clerk.send(Server.cases.list()).any(it => it.id == suit.id)
  expect clerk.send(Server.cases.heading(suit.id)) fails e and e.kind is :not_found
  expect clerk.send(Server.docket.one(suit.id, 1)) fails e and e.kind is :not_found
  expect clerk.send(Server.cases.history(suit.id)) fails e and e.kind is :not_found
}

fn expect_cant_keep(suit: Suit, clerk: TestClient) {
  adding = Server.parties.add(suit.id, PartyDetails { name: "Zed", side: :intervenor })
  expect clerk.send(adding) fails e and e.kind is :forbidden and e.message.contains("another clerk")
  expect clerk.send(Server.parties.must_explain_address(suit.id, "")) fails e
    and e.kind is :forbidden
}

test "a clerk who is a party stays out once the party has another account, or none" {
  (has_new_account, restarts) = (each(false, true), each(false, true))
  play(() => {
    ((suit, lee, acme), (cy, cy_id)) = (lees_suit(), invited("cy", :clerk))
    party_id = suit.add_party("Cy", cy_id)
    _ = suit.file(lee.client, acme, :lawyers_only, "Offer")
    other = new_suit("27-CV-2")
    _ = other.appoint(lee, other.add_party("Acme"))
    suit.set_account(party_id, if has_new_account { invited("cy2").1 } else { none })
    if restarts {
      kill()
      start([])
    }

    expect_cant_open(suit, cy)
    expect_cant_keep(suit, cy)
    expect cy.send(Server.people.set_disabled(lee.id, true)) fails e
      and e.message.contains("another clerk")
    expect cy.send(Server.follow_ups.excuse(Seen.of(open_tasks(suit)[0]), "No need.")) fails e
      and e.kind is :forbidden
    expect suit.titles_for(suit.clerk) == ["Offer"]

    // He still keeps the other case, which is all that's on his desk.
    _ = Suit { ..other, clerk: cy }.add_party("Zed")
    _ = other.file(lee.client, lee.client.send(Server.cases.heading(other.id)).may_file_for[0].id)
    expect cy.send(Server.cases.list()).map(it => it.id) == [copy other.id]
    expect desk_rows(cy).map(it => it.task.case_id) == [copy other.id]
    expect cy.send(Server.gaps.list()).map(it => it.case_id) == [copy other.id]
  })
}

test "a lawyer turned clerk stays out once struck, and comes back only as a lawyer" {
  play(() => {
    ((suit, lee, acme), max) = (lees_suit(), enrolled("max"))
    dee = suit.add_party("Dee")
    appearance = suit.appoint(max, dee, march_term(1, 2))
    wait(24h)
    suit.clerk.send(Server.people.set_role(max.id, :clerk))
    _ = suit.file(lee.client, acme, :lawyers_only, "Offer")
    suit.clerk.send(Server.counsel.strike(appearance, Seen.of(march_term(1, 2))))
    expect_cant_open(suit, max.client)
    expect_cant_keep(suit, max.client)

    _ = suit.appoint(max, dee, march_term(2))
    expect suit.titles_for(max.client) == ["Offer"]
    expect_cant_keep(suit, max.client)
  })
}

test "a clerk who was named by mistake stays out too" {
  play(() => {
    (suit, (cy, cy_id)) = (new_suit(), invited("cy", :clerk))
    party_id = suit.add_party("Cy", cy_id)
    suit.clerk.send(Server.parties.remove(suit.id, party_id, Seen.of(suit.details_of(party_id))))
    expect_cant_open(suit, cy)
    expect_cant_keep(suit, cy)
  })
}

// ## A chief clerk whom an open case names

// Returns a case, and a chief who is a party to it.
fn adas_suit() -> (Suit, TestClient) {
  (suit, (ada, ada_id)) = (new_suit(), invited("ada", :chief_clerk))
  _ = suit.add_party("Ada", ada_id)
  (suit, ada)
}

const refusal = "Case 27-CV-1 is open and names you, so another chief clerk has to do this."

type Ploy = invite_clerk | promote | demote | disable | move_midnight

fn attempt(chief: TestClient, ploy: Ploy) {
  match ploy {
    :invite_clerk => chief.send(Server.people.invite("Ida", "ida@example.com", :clerk))
    :promote => chief.send(Server.people.set_role(id_of(chief, "ann"), :clerk))
    :demote => chief.send(Server.people.set_role(id_of(chief, "nell"), :member))
    :disable => chief.send(Server.people.set_disabled(id_of(chief, "nell"), true))
    :move_midnight => move_court(chief, "Asia/Tokyo")
  }
}

test "a chief who is a party has to leave the clerks and the zone to another chief" {
  ploy = Ploy.all[each(0..5)]
  play(() => {
    ((suit, ada), _, _) = (adas_suit(), invited("nell", :clerk), invited("ann"))
    (accounts, since) = (ada.send(Server.people.list()), checkpoint())
    expect attempt(ada, ploy) fails e and e.kind is :forbidden and e.message == refusal
    wait(1m)
    expect ada.send(Server.people.list()) == accounts
    expect since.outgoing_calls("MAIL ida@example.com").is_empty()
    attempt(suit.clerk, ploy)
  })
}

test "a chief who is a party does their other work, and all of it once the case is closed" {
  play(() => {
    ((suit, ada), (nell, _)) = (adas_suit(), invited("nell", :clerk))
    was = ada.send(Server.court_settings.current()).settings
    renaming = Server.court_settings.update(Edit.of(was, Settings { ..was, name: "High Court" }))
    expect ada.send(renaming).name == "High Court"
    ada.send(Server.people.invite("Ann", "ann@example.com", :member))
    _ = Suit { ..new_suit("27-CV-2"), clerk: ada }.add_party("Acme")

    nell.send(Server.cases.set_closed(suit.id, true))
    attempt(ada, :invite_clerk)
    nell.send(Server.cases.set_closed(suit.id, false))
    expect attempt(ada, :promote) fails e and e.message.contains("another chief")
  })
}

type Act = invite(Role) | set_role(Role) | set_disabled(Bool) | withdraw

fn Act.call_on(self, account: Account) -> ExportCall<()> {
  match self {
    :invite(role) => Server.people.invite("Ivy", account.email, role)
    :set_role(role) => Server.people.set_role(account.id, role)
    :set_disabled(is_disabled) => Server.people.set_disabled(account.id, is_disabled)
    :withdraw => Server.people.withdraw(account.id)
  }
}

// Adds an invited, a working and a disabled account for each role, and returns them.
fn accounts_of_each_kind(chief: TestClient) -> List<Account> {
  for role in Role.all {
    chief.send(Server.people.invite("x-invited", "x-invited-{role.name}@example.com", role))
    _ = invited("x-working-{role.name}", role)
    chief.send(Server.people.set_disabled(invited("x-disabled-{role.name}", role).1, true))
  }

  chief.send(Server.people.list()).filter(it => it.email.starts_with("x-"))
}

fn clerks_seen_by(chief: TestClient) -> List<Account> {
  chief.send(Server.people.list()).filter(it => it.role is not :member)
}

test "whatever a named chief does to any account, the clerks stay as they were" {
  set_time_limit(5m)
  acts: List<Act> = Role.all.flat_map(role => [Act.invite(role), Act.set_role(role)])
    + [:set_disabled(true), :set_disabled(false), :withdraw]
  (act, is_party) = (acts[each(0..9)], each(true, false))
  play(() => {
    (suit, ada) = (new_suit(), enrolled("ada"))
    suit.clerk.send(Server.people.set_role(ada.id, :chief_clerk))
    party_id = suit.add_party("Acme", if is_party { copy ada.id } else { none })
    if not is_party { _ = suit.appoint(ada, party_id, march_term(1, 1)) }

    for account in accounts_of_each_kind(suit.clerk) {
      clerks = clerks_seen_by(suit.clerk)
      reply = ada.client.post_call(act.call_on(account))
      expect clerks_seen_by(suit.clerk) == clerks

      // Only an invitee can be invited again, or withdrawn. She's refused no other work on members.
      is_possible = account.is_invited or act is :set_role(_) | :set_disabled(_)
      if not is_possible {
        expect reply.status() is 403 | 409
      } else if account.role is :member
          and not (act is :invite(role) | :set_role(role) and role is not :member) {
        expect reply.status() == 200
      } else {
        expect reply.status() == 403 and reply.contains("another chief")
        suit.clerk.send(act.call_on(account))
      }
    }
  })
}

test "a chief whom an open case no longer names stays out of it, but chooses clerks again" {
  play(() => {
    (suit, ada) = adas_suit()
    suit.set_account(suit.clerk.send(Server.roster.list(suit.id))[0].id, none)
    expect_cant_open(suit, ada)
    attempt(ada, :invite_clerk)
  })
}

test "the page tells a named chief why they're refused" with test_tabs {
  play(() => {
    ((_, ada), _) = (adas_suit(), invited("nell", :clerk))
    tab = ada.open_tab("/people")
    tab.click("Actions for nell@example.com")
    tab.click("Disable")
    expect tab.screen().contains(refusal)
    tab.visit("/court")
    tab.type("Time zone", "Asia/Tokyo")
    tab.click("Save")
    expect tab.has_text(css("form"), refusal)
  })
}

test "a clerk who reopens the only chief's case can't be disabled until it's closed again" {
  play(() => {
    Motion { suit, bo, rog, rog_id, .. } = after_lees_motion()
    (ada, (bea, bea_id)) = (signed_in("admin"), invited("bea", :chief_clerk))
    Suit { ..suit, clerk: bea }.set_account(bo, id_of(ada, "admin"))
    suit.clerk.send(Server.cases.set_closed(suit.id, true))
    ada.send(Server.people.set_role(bea_id, :member))
    rog.send(Server.cases.set_closed(suit.id, false))
    disabling = Server.people.set_disabled(rog_id, true)
    expect ada.send(disabling) fails e and e.kind is :forbidden and e.message == refusal
    suit.clerk.send(Server.cases.set_closed(suit.id, true))
    ada.send(disabling)
    expect rog.send(Server.cases.list()) fails e and e.kind is :signed_out
  })
}

test "a court whose only chief is named gets another by starting with a new address" {
  play(() => {
    (suit, (bea, bea_id)) = (new_suit(), invited("bea", :chief_clerk))
    _ = Suit { ..suit, clerk: bea }.add_party("The chief", id_of(bea, "admin"))
    bea.send(Server.cases.set_closed(suit.id, true))
    suit.clerk.send(Server.people.set_role(bea_id, :clerk))
    bea.send(Server.cases.set_closed(suit.id, false))
    expect attempt(suit.clerk, :invite_clerk) fails e and e.message == refusal
    kill()
    start(["ADMIN_EMAIL=second@example.com"])
    attempt(signed_in("second"), :invite_clerk)
  })
}
