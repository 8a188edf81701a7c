// A chief loses powers once a case names them, so only another chief may make one do that. Ada
// is the only chief at first, and signs in as "admin".
import calls { Edit, Seen }
import server/scenarios { TestClient }
import ./account { signed_in }
import ./cases
import ./counsel { Appointment }
import ./docket
import ./main { play }
import ./model/party { march_term }
import ./model/person { Profile }
import ./parties { PartyDetails }
import ./people { id_of, invited }
import ./roster
import ./scenes { Cast, Suit, on_march_10, parties_on_desk }

with scenarios

const refusal = "That account is a chief clerk's, so another chief clerk has to do this."

fn enroll(chief: TestClient, id: Str) {
  was = chief.send(Server.people.list()).first_where(it => it.id == id)?.profile
    else panic("not listed")
  _ = chief.send(Server.people.update(id, Edit.of(was, Profile { ..was, bar_number: "1" })))
}

type Naming = add_party | link_party | appoint | substitute

// The suit's first party has a lawyer, and its second has no account.
fn name_in(suit: Suit, by: TestClient, naming: Naming, id: Text) {
  listed = suit.clerk.send(Server.roster.list(suit.id))
  was = suit.details_of(listed[1].id)
  appointment = Appointment { lawyer_id: id, term: march_term(10) }
  replaces = listed[0].lawyers[0].appearance_id
  match naming {
    :add_party => _ = Suit { ..suit, clerk: by }.add_party("Ada", id)
    :link_party => _ = by.send(
      Server.parties.update(
        suit.id,
        listed[1].id,
        Edit.of(was, PartyDetails { ..was, account_id: id }),
        none,
      )
    )
    :appoint => _ = by.send(Server.counsel.appoint(suit.id, listed[1].id, appointment))
    :substitute => _ = by.send(Server.counsel.appoint(suit.id, listed[0].id, Appointment {
      ..appointment,
      replaces,
    }))
  }
}

fn expect_refused(suit: Suit, by: TestClient, naming: Naming, id: Text) {
  (roster, history) = (Server.roster.list(suit.id), Server.cases.history(suit.id))
  (parties_before, history_before) = (suit.clerk.send(roster), suit.clerk.send(history))
  expect name_in(suit, by, naming, id) fails e and e.kind is :forbidden and e.message == refusal
  expect suit.clerk.send(roster) == parties_before and suit.clerk.send(history) == history_before
}

test "a clerk can't name the only chief, who can still see what he does, and disable him" {
  play(() => {
    (Cast { suit: nells, nell_id, pat, lee, bo, .. }, (rog, rog_id)) =
      (on_march_10(), invited("rog", :clerk))
    (suit, ada) = (Suit { ..nells, clerk: rog }, signed_in("admin"))
    _ = suit.file(lee.client, pat.party_id)
    enroll(ada, id_of(ada, "admin"))
    for naming in Naming.all { expect_refused(suit, rog, naming, id_of(ada, "admin")) }

    party_id = suit.add_party("Nell", nell_id)
    rog.send(Server.parties.remove(suit.id, party_id, Seen.of(suit.details_of(party_id))))
    expect parties_on_desk(Suit { ..suit, clerk: ada }) == [(1, bo)]
    expect ada.send(Server.cases.history(suit.id))[..2].map(it => (it.clerk, it.summary)) == [
      ("rog", "Removed Nell."),
      ("rog", "Added Nell (Defendant), with the account nell@example.com and no address."),
    ]

    ada.send(Server.people.set_disabled(rog_id, true))
    expect rog.send(Server.cases.list()) fails e and e.kind is :signed_out
  })
}

test "a second chief names the first, whom a clerk can then correct and unlink, but not link again" {
  play(() => {
    (Cast { suit: nells, pat, lee, bo, .. }, (rog, _)) = (on_march_10(), invited("rog", :clerk))
    (suit, ada, (bea, _)) =
      (Suit { ..nells, clerk: rog }, signed_in("admin"), invited("bea", :chief_clerk))
    _ = suit.file(lee.client, pat.party_id, :lawyers_only, "Offer")
    expect suit.titles_for(ada) == ["Offer"]
    ada_id = id_of(ada, "admin")
    name_in(suit, bea, :link_party, ada_id)
    expect ada.send(Server.docket.one(suit.id, 1)).document is none
    expect ada.send(Server.people.invite("Ida", "ida@example.com", :clerk)) fails e
      and e.message.contains("another chief")

    was = suit.details_of(bo)
    _ = rog.send(
      Server.parties.update(suit.id, bo, Edit.of(was, PartyDetails { ..was, name: "Ada" }), none)
    )
    expect suit.details_of(bo) == PartyDetails { ..was, name: "Ada", account_id: ada_id }
    suit.set_account(bo, none)
    expect suit.details_of(bo).account_id is none
    expect_refused(suit, rog, :link_party, ada_id)
  })
}

// Returns the ids of an invited, a working and a disabled chief, who are all on the roll.
fn chiefs_of_each_kind(ada: TestClient) -> List<Text> {
  ada.send(Server.people.invite("Ivy", "ivy@example.com", :chief_clerk))
  ids = [id_of(ada, "ivy"), invited("bea", :chief_clerk).1, invited("dot", :chief_clerk).1]
  for id in ids { enroll(ada, id) }
  ada.send(Server.people.set_disabled(ids[2], true))
  ids.map(id => copy id)
}

test "however a chief is to be named, and whatever their account's state, it takes another chief" {
  (naming, kind) = (Naming.all[each(0..4)], each(0..3))
  play(() => {
    (suit, ada) = (on_march_10().suit, signed_in("admin"))
    id = chiefs_of_each_kind(ada)[kind]
    expect_refused(suit, suit.clerk, naming, id)
    enroll(ada, id_of(ada, "admin"))
    expect_refused(suit, ada, naming, id_of(ada, "admin"))
    name_in(suit, ada, naming, id)
  })
}

test "a clerk can't get round that by inviting an invited chief again, or withdrawing them" {
  play(() => {
    (suit, ada) = (on_march_10().suit, signed_in("admin"))
    id = chiefs_of_each_kind(ada)[0]
    expect suit.clerk.send(Server.people.invite("Ivy", "ivy@example.com", :member)) fails e
      and e.kind is :forbidden
    expect suit.clerk.send(Server.people.withdraw(id)) fails e and e.kind is :forbidden
    expect_refused(suit, suit.clerk, :add_party, id)
  })
}
