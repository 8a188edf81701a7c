import calls { Edit }
import tasks
import test_tabs { BrowserTab, css }
import server/scenarios { TestClient, checkpoint, wait }
import ./account { signed_in }
import ./cases
import ./counsel
import ./docket
import ./follow_ups
import ./main { play }
import ./model/party { march, march_term }
import ./model/person { Profile }
import ./model/service { Recipient, Service }
import ./people { invited }
import ./scenes {
  Cast, Lawyer, Suit, enrolled, fill_in_document, inbox_of, list_of, mail_counts, new_suit,
  on_march_10, open_tasks, parties_on_desk,
}

with scenarios

fn through(lawyer: Lawyer, name: Str) -> Service {
  :through_counsel([Recipient { account_id: lawyer.id, name }])
}

// ## Orders and notices

test "an order names its judge and its clerk, and is served on every party" with test_tabs {
  play(() => {
    (Cast { suit, pat, lee, bo, cam, .. }, since) = (on_march_10(), checkpoint())
    expect suit.clerk.send(suit.court_call(:order("Judge Amari"))) == 1
    expect list_of(suit, 1) == [
      through(lee, "lee"),
      :by_post("1 Quay St"),
      :in_person(Recipient { account_id: cam.account_id, name: "cam" }),
    ]

    expect inbox_of(lee.client) == [1] and inbox_of(cam.client) == [1]
    expect inbox_of(pat.client).is_empty() and suit.titles_for(pat.client) == ["Ruling"]
    expect mail_counts(since, ["lee", "cam", "pat", "nell"]) == [1, 1, 0, 0]
    expect parties_on_desk(suit) == [(1, bo)]

    byline: List<Text> = ["Order of Judge Amari", "entered by nell"]
    expect cam.client.open_tab("/inbox").texts(css(".byline > *")) == byline
    tab = suit.tab_for(pat.client)
    expect tab.texts(css(".byline > *")) == byline
    tab.click("Ruling")
    expect tab.texts(css(".signature p")) == byline and tab.is_visible("The text of Ruling.")
  })
}

// Returns a clerk whom the case once named, and no longer does.
fn once_named_clerk(suit: Suit) -> TestClient {
  (cy, cy_id) = invited("cy", :clerk)
  suit.set_account(suit.add_party("Cy", cy_id), none)
  cy
}

test "only a clerk whom the case has never named enters anything for others" {
  play(() => {
    Cast { suit, lee, bo, cam, .. } = on_march_10()
    for other in [copy lee.client, copy cam.client, once_named_clerk(suit)] {
      expect other.send(Server.clerk_filings.preview(suit.id, :everyone)) fails e
        and e.kind is :forbidden
      expect other.send(Server.clerk_filings.signers(suit.id)) fails e and e.kind is :forbidden
      for call in [
        suit.court_call(:order("Judge Amari")),
        suit.court_call(:notice),
        suit.paper_call(bo, none, march(10)),
      ] {
        expect other.send(call) fails e and e.kind is :forbidden
      }
    }

    expect suit.titles_for(suit.clerk).is_empty()
  })
}

test "a lawyers-only order shows a party its judge and none of its words, and flags those with no lawyer"
    with test_tabs {
  play(() => {
    Cast { suit, pat, lee, bo, cam, .. } = on_march_10()
    _ = suit.clerk.send(suit.court_call(:order("Judge Amari"), :lawyers_only))
    expect suit.titles_for(lee.client) == ["Ruling"]
    for party in [pat, cam] {
      tab = suit.tab_for(party.client)
      expect tab.is_visible("Order of Judge Amari")
      tab.click("Title withheld")
      expect tab.is_visible("Order of Judge Amari") and not tab.screen().contains("Ruling")
    }

    expect parties_on_desk(suit) == [(1, bo), (1, cam.party_id)]
    expect open_tasks(suit).all(it => it.outstanding is :flagged(:needs_lawyer))
  })
}

test "a closed case takes orders and notices but no paper, and a case with no parties takes neither" {
  play(() => {
    (Cast { suit, bo, .. }, empty) = (on_march_10(), new_suit("27-CV-2"))
    suit.clerk.send(Server.cases.set_closed(suit.id, true))
    expect suit.clerk.send(suit.paper_call(bo, none, march(10))) fails e
      and e.message.contains("is closed")
    for i, kind in [CourtKind.order("Judge Amari"), :notice] {
      expect suit.clerk.send(suit.court_call(kind)) == i + 1
      expect empty.clerk.send(empty.court_call(kind)) fails e and e.message.contains("no parties")
    }
  })
}

test "entering an order gives a clerk no right to read it, and doesn't cost them a copy" {
  play(() => {
    (Cast { suit, nell_id, bo, .. }, since) = (on_march_10(), checkpoint())
    _ = suit.clerk.send(suit.court_call(:notice))
    _ = suit.clerk.send(suit.court_call(:notice, :lawyers_only))
    chiefs = Suit { ..suit, clerk: signed_in("admin") }
    chiefs.set_account(bo, nell_id)
    expect suit.titles_for(suit.clerk) == ["Ruling", "(withheld)"]
    chiefs.clerk.send(Server.follow_ups.serve(Seen.of(open_tasks(chiefs)[0])))
    expect inbox_of(suit.clerk) == [1] and mail_counts(since, ["nell"]) == [1]
  })
}

// ## Papers

fn february(day: Int) -> Date {
  Date.of(2027, 2, day) else panic("that isn't a day in February")
}

test "a party's paper shows who signed it, when it came and who entered it, and their own copy is posted"
    with test_tabs {
  play(() => {
    Cast { suit, pat, lee, bo, .. } = on_march_10()
    _ = suit.file(lee.client, pat.party_id)
    expect suit.clerk.send(suit.paper_call(bo, none, march(8))) == 2
    expect parties_on_desk(suit) == [(1, copy bo), (2, bo)]

    details: List<Text> = [
      "without a lawyer",
      "received on paper on Mar 8, 2027",
      "entered by nell",
    ]
    tab = lee.client.open_tab("/inbox")
    expect tab.texts(css(".byline > *")) == [Text("Bo")] + details
    tab.visit("/cases/{suit.id}")
    expect tab.texts(css("tbody tr:first-child .byline > *")) == [Text("Bo")] + details
    expect tab.texts(css("tbody td:last-child")) == ["Mar 10, 2027", "Mar 10, 2027"]
    tab.click("Answer")
    expect tab.texts(css(".signature p")) == [Text("Signed by Bo")] + details
    expect tab.has_text(css(".issued hgroup p"), "As issued on Mar 10, 2027")
  })
}

test "a paper was received today or up to 30 days before" {
  play(() => {
    Cast { suit, bo, .. } = on_march_10()
    for day in [february(7), march(11)] {
      expect suit.clerk.send(suit.paper_call(bo, none, day)) fails e
        and e.message.contains("30 days")
    }

    expect suit.clerk.send(suit.paper_call(bo, none, february(8))) == 1
    expect suit.clerk.send(suit.paper_call(bo, none, march(10))) == 2
  })
}

test "a party signs only on a day with no lawyer, never for lawyers only, and is served by today's record" {
  play(() => {
    Cast { suit, pat, lee, bo, cam, .. } = on_march_10()
    expect suit.clerk.send(suit.paper_call(bo, none, march(8), :lawyers_only)) fails e
      and e.message.contains("Only a lawyer's paper")
    expect suit.clerk.send(suit.paper_call(pat.party_id, none, march(1))) fails e
      and e.message.contains("had a lawyer")
    expect suit.clerk.send(suit.paper_call("nobody", none, march(8))) fails e
      and e.message.contains("has been removed")
    expect suit.clerk.send(suit.paper_call(pat.party_id, none, february(28))) == 1
    expect list_of(suit, 1)[0] == through(lee, "lee")

    wait(30s)  // That paper's mail goes out meanwhile.
    since = checkpoint()
    expect suit.clerk.send(suit.paper_call(cam.party_id, none, march(8))) == 2
    expect inbox_of(cam.client) == [2, 1] and inbox_of(pat.client).is_empty()
    expect mail_counts(since, ["lee", "cam", "pat"]) == [1, 1, 0]
  })
}

test "a lawyer signs only on a day when they acted, which gives them no right to read it, and stays its signer" {
  play(() => {
    (Cast { suit, lee, cam, .. }, max, kim) = (on_march_10(), enrolled("max"), enrolled("kim"))
    maxs_entry = suit.appoint(max, cam.party_id, march_term(1, 9))
    _ = suit.appoint(kim, cam.party_id, march_term(9))
    since = checkpoint()
    expect suit.clerk.send(suit.paper_call(cam.party_id, max.id, march(8), :lawyers_only)) == 1
    expect list_of(suit, 1)[2] == through(kim, "kim") and suit.titles_for(max.client).is_empty()
    expect max.client.send(Server.docket.one(suit.id, 1)) fails e and e.kind is :not_found
    for (signer_id, day) in [(copy max.id, 9), (copy kim.id, 8), (lee.id, 9), (cam.account_id, 9)] {
      expect suit.clerk.send(suit.paper_call(cam.party_id, signer_id, march(day))) fails e
        and e.message.contains("didn't act")
    }

    expect suit.clerk.send(suit.paper_call(cam.party_id, kim.id, march(9))) == 2
    expect inbox_of(kim.client) == [2, 1] and mail_counts(since, ["max", "kim"]) == [0, 2]

    suit.clerk.send(Server.counsel.strike(maxs_entry, Seen.of(march_term(1, 9))))
    was = Profile { name: "max", bar_number: "1" }
    _ = suit.clerk.send(Server.people.update(max.id, Edit.of(was, Profile { name: "Maxine" })))
    signed = Signature {
      party_id: cam.party_id,
      party_name: "cam",
      signer_name: "max",
      lawyer_id: max.id,
    }

    expect suit.clerk.send(Server.docket.one(suit.id, 1)).filing.kind
      == :paper(Paper { signed, received: march(8) })
  })
}

test "a signer needn't be able to sign in" {
  play(() => {
    Cast { suit, pat, lee, .. } = on_march_10()
    suit.clerk.send(Server.people.set_disabled(lee.id, true))
    expect suit.clerk.send(suit.paper_call(pat.party_id, lee.id, march(8))) == 1
    expect list_of(suit, 1)[0] == :flagged(:lawyer_unreachable)
  })
}

test "what a clerk enters counts toward their own 100 a day, and not the signer's, even in a race" {
  set_time_limit(5m)
  play(() => {
    Cast { suit, pat, lee, .. } = on_march_10()
    paper = suit.paper_call(pat.party_id, lee.id, march(10))
    for number in 1..=99 { expect suit.clerk.send(paper) == number }
    simulate(only: [], () => {
      replies = tasks.map_index(2, _ => suit.clerk.post_call(paper))
      expect replies.count(it => it.status() == 200) == 1
    })

    order = suit.court_call(:order("Judge Amari"))
    expect suit.clerk.send(order) fails e and e.message.contains("100 filings in this case today")
    expect signed_in("admin").send(order) == 101
    expect suit.file(lee.client, pat.party_id) == 102
  })
}

// ## Through the page

test "a clerk sees who will be served with an order, which needs its judge" with test_tabs {
  play(() => {
    suit = on_march_10().suit
    tab = suit.tab_for(suit.clerk)
    tab.click("Enter an order or notice")
    fill_in_document(tab)
    listed: List<Text> = ["Through lee", "By post to 1 Quay St", "In person, through their account"]
    expect tab.texts(css(".service")) == listed
    for judge in [Text(""), "  ", "A".repeat(101)] {
      tab.type("Judge", judge)
      tab.click("Enter and serve")
      expect tab.count(css(".field-error")) == 1 and suit.titles_for(suit.clerk).is_empty()
    }

    tab.type("Judge", "A".repeat(100))
    tab.click("Enter and serve")
    expect tab.is_visible("Order of {"A".repeat(100)}") and tab.is_visible("So ordered.")
    expect tab.texts(css(".issued .service")) == listed
  })
}

test "a notice needs no judge, and the form is offered only to the case's clerks" with test_tabs {
  play(() => {
    (Cast { suit, lee, .. }, empty) = (on_march_10(), new_suit("27-CV-2"))
    expect not suit.tab_for(lee.client).is_visible("Enter an order or notice")
    expect not empty.tab_for(empty.clerk).is_visible("Enter an order or notice")
    suit.clerk.send(Server.cases.set_closed(suit.id, true))
    tab = suit.tab_for(suit.clerk)
    expect not tab.is_visible("Enter a paper filing")
    tab.click("Enter an order or notice")
    tab.type("Kind", "Notice")
    fill_in_document(tab)
    tab.click("Lawyers only")
    expect tab.count(css(".service.danger")) == 2
    tab.click("Enter and serve")
    expect tab.texts(css(".signature p")) == ["Notice of the court", "entered by nell"]
    expect tab.count(css(".issued .service.danger")) == 2
  })
}

test "a clerk picks a paper's signer from its party's lawyers, past and present" with test_tabs {
  play(() => {
    (Cast { suit, cam, .. }, max) = (on_march_10(), enrolled("max"))
    for term in [march_term(1, 3), march_term(5, 9)] { _ = suit.appoint(max, cam.party_id, term) }
    tab = suit.tab_for(suit.clerk)
    tab.click("Enter a paper filing")
    fill_in_document(tab)
    tab.click("Enter and serve")
    expect tab.count(css(".field-error")) == 1

    tab.type("On behalf of", "cam")
    expect tab.texts(css("[name=lawyer_id] option")) == ["The party, without a lawyer", "max"]
    tab.type("Signed by", "max")
    tab.click("Enter and serve")
    expect tab.has_text(css(".form-error"), "didn't act for this party")
    tab.type("Received on", "2027-03-08")
    tab.click("Enter and serve")
    expect tab.texts(css(".signature p"))
      == ["Signed by max", "for cam", "received on paper on Mar 8, 2027", "entered by nell"]
  })
}

test "choosing another party for a paper drops the first one's lawyer" with test_tabs {
  play(() => {
    suit = on_march_10().suit
    tab = suit.clerk.open_tab("/cases/{suit.id}/new-paper")
    fill_in_document(tab)
    tab.type("On behalf of", "pat")
    tab.type("Signed by", "lee")
    tab.type("On behalf of", "Bo")
    tab.click("Enter and serve")
    expect tab.texts(css(".signature p")) == [
      "Signed by Bo",
      "without a lawyer",
      "received on paper on Mar 10, 2027",
      "entered by nell",
    ]
  })
}
