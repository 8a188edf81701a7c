import calls { Edit }
import test_tabs { css }
import server/scenarios { anonymous, kill, start, wait }
import ./account { joined }
import ./main { play }
import ./model/party { march_term }
import ./model/person { Profile }
import ./people
import ./scenes { contested_suit, enrolled }

with scenarios

test "a lawyers-only filing opens to lawyers and the clerk, and not to a party or a stranger" {
  play(() => {
    (suit, pat, lee, dee) = contested_suit()
    reading =
      Server.docket.one(suit.id, suit.file(lee.client, pat.party_id, :lawyers_only, "Offer"))
    for reader in [copy lee.client, copy suit.clerk] {
      expect reader.send(reading).document?.text == "The text of Offer."
    }

    for party in [pat, dee] {
      expect party.client.send(reading).document is none
      expect suit.titles_for(party.client) == ["(withheld)"]
    }

    expect joined("mal").send(reading) fails e and e.kind is :not_found
    expect anonymous().send(reading) fails e and e.kind is :signed_out
  })
}

test "a party is shut out even if they're on the roll, or a clerk" {
  play(() => {
    ((suit, pat, lee, dee), max) = (contested_suit(), enrolled("max"))
    _ = suit.add_party("Max", max.id)
    suit.clerk.send(Server.people.set_role(dee.account_id, :chief_clerk))
    _ = suit.file(lee.client, pat.party_id, :lawyers_only)
    expect suit.titles_for(max.client) == ["(withheld)"]
    expect suit.titles_for(dee.client) == ["(withheld)"]
  })
}

test "at midnight the new lawyer gets every filing, and the old one keeps only their ordinary ones" {
  play(() => {
    ((suit, pat, lee, dee), old_hand, successor) =
      (contested_suit(), enrolled("olga"), enrolled("sam"))
    _ = suit.file(lee.client, pat.party_id, title: "Complaint")
    _ = suit.appoint(old_hand, dee.party_id, march_term(1, 2))
    _ = suit.appoint(successor, dee.party_id, march_term(2))
    _ = suit.file(old_hand.client, dee.party_id, title: "Answer")
    _ = suit.file(old_hand.client, dee.party_id, :lawyers_only, "Offer")
    expect suit.titles_for(old_hand.client) == ["Complaint", "Answer", "Offer"]
    expect suit.titles_for(successor.client).is_empty()

    wait(15h)
    _ = suit.file(lee.client, pat.party_id, title: "Reply")
    expect suit.titles_for(successor.client) == ["Complaint", "Answer", "Offer", "Reply"]
    expect suit.titles_for(old_hand.client) == ["Answer", "(withheld)"]
    expect old_hand.client.send(Server.docket.one(suit.id, 4)) fails e and e.kind is :not_found

    // Going to work for the court doesn't reopen it.
    suit.clerk.send(Server.people.set_role(old_hand.id, :clerk))
    expect old_hand.client.send(Server.docket.one(suit.id, 3)).document is none
  })
}

test "a list stays as issued through new lawyers, parties and names, and a restart" {
  play(() => {
    (suit, pat, lee, dee) = contested_suit()
    reading = Server.docket.one(suit.id, suit.file(lee.client, pat.party_id))
    issued = suit.clerk.send(reading).filing

    _ = (suit.appoint(enrolled("max"), dee.party_id), suit.add_party("Acme"))
    was = Profile { name: "lee", bar_number: "1" }
    _ = suit.clerk.send(Server.people.update(lee.id, Edit.of(was, Profile {
      ..was,
      name: "Leigh",
    })))

    kill()
    start([])
    expect suit.clerk.send(reading).filing == issued
  })
}

// ## Through the page

test "a party's docket lists every filing, and opens only the ordinary ones" with test_tabs {
  play(() => {
    (suit, pat, lee, dee) = contested_suit()
    _ = suit.file(dee.client, dee.party_id, title: "Answer")
    wait(24h)
    _ = suit.file(lee.client, pat.party_id, :lawyers_only, "Offer")
    tab = suit.tab_for(pat.client)
    expect tab.texts(css(".filing-title")) == ["Title withheld", "Answer"]
    expect tab.texts(css("tbody .two-lines > *")) == ["lee", "for pat", "dee", "without a lawyer"]
    expect tab.texts(css("tbody td:last-child")) == ["Mar 2, 2027", "Mar 1, 2027"]

    tab.click("Answer")
    expect tab.is_visible("The text of Answer.")
    expect tab.texts(css(".signature p")) == ["Filed by dee", "without a lawyer"]
    expect tab.texts(css(".issued li p")) == ["pat · Defendant", "dee · Defendant"]
    expect tab.texts(css(".issued .service")) == ["Through lee", "In person, through their account"]

    tab.back()
    tab.click("Title withheld")
    expect tab.is_visible("This filing is for lawyers only") and not tab.screen().contains("Offer")
    expect tab.texts(css(".issued .service"))
      == ["Through lee", "No recipient: no lawyer to take a lawyers-only filing"]
  })
}

test "a byline goes by who signed, whatever the names are, and the docket is searched by it"
    with test_tabs {
  play(() => {
    ((suit, _, lee, dee), max) = (contested_suit(), enrolled("max"))
    (namesake, acme) = (suit.add_party("max"), suit.add_party("Acme", dee.account_id))
    _ = suit.appoint(max, namesake)
    _ = (suit.file(max.client, namesake, title: "Answer"), suit.file(dee.client, acme))
    tab = suit.tab_for(lee.client)
    expect tab.texts(css("tbody .two-lines > *"))
      == ["dee", "for Acme, without a lawyer", "max", "for max"]
    tab.type("Search the docket", "acme")
    wait(1s)
    expect tab.texts(css(".filing-title")) == ["Motion"]
  })
}

test "a filing closes on a lawyer's screen when the clerk records that they've left"
    with test_tabs {
  play(() => {
    ((suit, _, _, dee), max) = (contested_suit(), enrolled("max"))
    entry = suit.appoint(max, dee.party_id)
    _ = suit.file(max.client, dee.party_id, :lawyers_only, "Offer")
    tab = max.client.open_tab("/cases/{suit.id}/filings/1")
    expect tab.is_visible("The text of Offer.")
    suit.set_term(entry, march_term(1, 1))
    wait(5s)
    expect tab.is_visible("This filing is for lawyers only") and not tab.screen().contains("Offer")
  })
}
