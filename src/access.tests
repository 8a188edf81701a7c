import server/access_test { Customer }
import server/scenarios { TestClient, anonymous, wait }
import server/two_worlds { Worlds }
import ./account { joined, signed_in }
import ./copies { Pile }
import ./counsel { Appointment }
import ./follow_ups
import ./inbox
import ./model/party { march, march_term }
import ./main { play }
import ./people { id_of, invited }
import ./parties
import ./filings
import ./clerk_filings
import ./docket
import ./scenes { Lawyer, Suit, contested_suit, enrolled, new_suit, open_tasks }

// This fails if a user can see or change what's another's, or use what's only for clerks. It finds
// each export by itself. If the app is meant to share
// something, list that here.
test "each route keeps users apart" with scenarios {
  set_time_limit(5m)
  access_test.run(play, set_up_users, [
    :shared("/_calls/account/join"),
    :shared("/_calls/reset/*"),
    :shared("/_calls/court_settings/current"),
  ])
}

// The test above lets a `:shared` route send anything. This one plays a scene twice, changing only
// a secret, and fails if any route then sends an outsider something different.
test "only clerks can tell what a member's email address is" with scenarios {
  set_time_limit(5m)
  two_worlds.run(play, worlds => {
    (chief, (bo, _)) = (signed_in("admin"), invited("bo"))
    _ = worlds.secretly_either(
      owner: chief,
      outsiders: [bo, anonymous()],
      () => chief.post_call(Server.people.invite("Ann", "ann@example.com", :member)),
      () => chief.post_call(Server.people.invite("Ann", "amy@example.com", :member)),
    )
    for outsider in [bo, anonymous()] {
      try_to_appoint(outsider, "case", "party", "lawyer")

      // These have too many combinations of arguments for two_worlds to try them all.
      expect outsider.send(Server.parties.must_explain_address("case", "party")) fails _
      expect outsider.send(Server.filings.preview("case", :everyone)) fails _
      expect outsider.send(Server.clerk_filings.preview("case", :everyone)) fails _
      search_desk(outsider, ["ann@", "amy@"])
    }
  })
}

test "no route tells a party or a former lawyer what a lawyers-only filing says" with scenarios {
  set_time_limit(5m)
  two_worlds.run(play, worlds => {
    ((suit, pat, lee, dee), max) = (contested_suit(), enrolled("max"))
    appearance = suit.appoint(max, dee.party_id)
    outsiders = [copy pat.client, copy dee.client, copy max.client]
    file_secretly(edit worlds, suit, lee, pat.party_id, outsiders)
    suit.set_term(appearance, march_term(1, 1))
    for outsider in outsiders {
      try_to_appoint(outsider, suit.id, dee.party_id, max.id)
      try_previews(outsider, suit.id, dee.party_id)
    }
  })
}

// Has Lee enter one lawyers-only filing or another.
fn file_secretly(
  edit worlds: Worlds,
  suit: Suit,
  lee: Lawyer,
  party_id: Str,
  outsiders: [TestClient],
  responds_to: Int? = none,
) {
  _ = worlds.secretly_either(
    owner: lee.client,
    outsiders: outsiders,
    () => lee.client.post_call(
      suit.filing_call(lee.client, party_id, :lawyers_only, "Offer", responds_to)
    ),
    () => lee.client.post_call(
      suit.filing_call(lee.client, party_id, :lawyers_only, "Ultimatum", responds_to)
    ),
  )
}

// Nothing is saved at midnight, so only the date shuts Olga out. She was served, and had read it.
test "no route tells a lawyer who hasn't started, or whose term ran out at midnight"
    with scenarios {
  set_time_limit(5m)
  two_worlds.run(play, worlds => {
    ((suit, pat, lee, dee), olga, sam) = (contested_suit(), enrolled("olga"), enrolled("sam"))
    _ = suit.appoint(olga, dee.party_id, march_term(1, 2))
    _ = suit.appoint(sam, dee.party_id, march_term(3))
    outsiders = [copy olga.client, copy sam.client]
    file_secretly(edit worlds, suit, lee, pat.party_id, outsiders)
    olga.client.send(Server.inbox.mark_opened(suit.id, 1))
    wait(15h)
    expect suit.titles_for(olga.client) == ["(withheld)"]
    for outsider in outsiders {
      try_to_appoint(outsider, suit.id, dee.party_id, sam.id)
      try_previews(outsider, suit.id, dee.party_id)
    }
  })
}

// Dee has no lawyer, so the filing is on the desk, with its title.
test "no route tells a clerk whom the case names, as a party or as a former lawyer" with scenarios {
  set_time_limit(10m)
  two_worlds.run(play, worlds => {
    ((suit, pat, lee, dee), max) = (contested_suit(), enrolled("max"))
    appearance = suit.appoint(max, pat.party_id)
    suit.clerk.send(Server.people.set_role(dee.account_id, :chief_clerk))
    suit.clerk.send(Server.people.set_role(max.id, :clerk))
    outsiders = [copy dee.client, copy max.client]
    file_secretly(edit worlds, suit, lee, pat.party_id, outsiders)
    suit.set_term(appearance, march_term(1, 1))
    expect open_tasks(suit).size == 1
    for outsider in outsiders {
      try_to_appoint(outsider, suit.id, dee.party_id, max.id)
      try_previews(outsider, suit.id, dee.party_id)

      // two_worlds can't make up a withdrawal either.
      suit.clerk.send(Server.people.invite("Ivy", "ivy@example.com", :member))
      outsider.send(Server.people.withdraw(id_of(suit.clerk, "ivy")))
    }
  })
}

// Lee signed it, Dee was served with it, and Max joins later.
test "no route tells its signer, a party or a lawyer what a struck filing said" with scenarios {
  set_time_limit(5m)
  two_worlds.run(play, worlds => {
    ((suit, pat, lee, dee), max) = (contested_suit(), enrolled("max"))
    outsiders = [copy lee.client, copy dee.client, copy max.client]
    _ = worlds.secretly_either(
      owner: suit.clerk,
      outsiders: outsiders,
      () => suit.clerk.post_call(suit.paper_call(pat.party_id, lee.id, march(1), title: "Offer")),
      () => suit.clerk.post_call(
        suit.paper_call(pat.party_id, lee.id, march(1), title: "Ultimatum")
      ),
    )

    _ = suit.clerk.send(suit.court_call(:notice, strikes: 1))
    _ = suit.appoint(max, pat.party_id)
    for i, outsider in outsiders {
      try_to_appoint(outsider, suit.id, dee.party_id, max.id)
      try_previews(outsider, suit.id, dee.party_id)
      _ = suit.file(outsider, if i == 1 { dee.party_id } else { pat.party_id })
    }
  })
}

// The secret is filing 2. It responds to filing 1, and filing 3 responds to it.
test "no route tells a party a title through a response, or through a list of them" with scenarios {
  set_time_limit(5m)
  two_worlds.run(play, worlds => {
    (suit, pat, lee, dee) = contested_suit()
    _ = suit.file(dee.client, dee.party_id)
    outsiders = [copy dee.client]
    file_secretly(edit worlds, suit, lee, pat.party_id, outsiders, responds_to: 1)
    _ = suit.file(lee.client, pat.party_id, responds_to: 2)
    for number in 1..=3 { _ = dee.client.send(Server.docket.one(suit.id, number)) }
    try_to_appoint(dee.client, suit.id, dee.party_id, lee.id)
    try_previews(dee.client, suit.id, dee.party_id)
  })
}

// two_worlds can't make up this call by itself.
fn try_to_appoint(outsider: TestClient, case_id: Str, party_id: Str, lawyer_id: Str) {
  appointment = Appointment { lawyer_id, term: march_term(1) }
  expect outsider.send(Server.counsel.appoint(case_id, party_id, appointment)) fails _
}

// These have too many combinations of arguments for two_worlds to try them all.
fn try_previews(outsider: TestClient, case_id: Str, party_id: Str) {
  expect outsider.send(Server.parties.must_explain_address(case_id, party_id)) fails _
  expect outsider.send(Server.clerk_filings.preview(case_id, :everyone)) fails _
  _ = outsider.post_call(Server.filings.preview(case_id, :everyone))
  search_desk(outsider, ["Offer", "Ultimatum"])
}

// Whether a search finds anything could give a secret away, even if its rows don't.
fn search_desk(outsider: TestClient, guesses: [Str]) {
  for pile in Pile.all {
    _ = outsider.post_call(Server.follow_ups.waiting(pile, "", 1))
    for guess in guesses {
      _ = outsider.post_call(Server.follow_ups.waiting(pile, guess, 1))
    }
  }
}

// List what a lower role may use after `except`, so that a route that's added later is refused too.
const only_for_the_chief = """
  /_calls/people/* except /_calls/people/list /_calls/people/invite /_calls/people/withdraw
  /_calls/people/set_disabled /_calls/people/update
  """

// This is called for each of two users, on one server. If the test can't make an export work, it
// prints a line to add here, and a release waits for that.
fn set_up_users(name: Str) -> Customer {
  suit = new_suit(name)
  party = suit.add_litigant(name)
  (lawyer, client_id) = (enrolled("counsel-{name}"), suit.add_party("{name} Ltd"))
  _ = suit.appoint(lawyer, client_id)
  _ = suit.file(party.client, party.party_id, title: name)
  _ = suit.file(lawyer.client, client_id, :everyone, name)
  _ = suit.file(lawyer.client, client_id, :lawyers_only, name, responds_to: 1)
  (signed_out, chief) = (joined("old-{name}"), signed_in("admin"))
  expect signed_out.post("/_calls/sign_out", "").status() == 204
  ((clerk, _), (leaver, leaver_id)) =
    (invited("clerk-{name}", :clerk), invited("left-{name}", :clerk))
  Customer {
    people: [lawyer.client, party.client],
    staff: [copy chief, copy clerk],  // They may see every user's data.
    staff_only: [
      "/_calls/people/*", "/_calls/parties/*", "/_calls/gaps/*", "/_calls/follow_ups/*",
      "/_calls/counsel/*", "/_calls/cases/open", "/_calls/cases/rename", "/_calls/cases/set_closed",
      "/_calls/clerk_filings/*", "/_calls/cases/history", "/_calls/court_settings/update",
      "/_calls/court_settings/zones",
    ],
    refused: [(signed_out, "/_calls/account/me"), (clerk, only_for_the_chief)],
    leavers: [(leaver, chief.new_call(Server.people.set_disabled(leaver_id, true)))],
  }
}
