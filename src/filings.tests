import tasks
import test_tabs { BrowserTab, css }
import server/scenarios { TestClient, wait }
import ./account { joined }
import ./cases
import ./counsel
import ./main { play }
import ./model/party { march_term }
import ./parties
import ./scenes { Suit, contested_suit, enrolled, new_suit, open_tasks }

with scenarios

test "a filing has to come from the party's lawyer, or from the party if they have none" {
  play(() => {
    (suit, pat, lee, dee) = contested_suit()
    expect suit.file(lee.client, pat.party_id) == 1 and suit.file(dee.client, dee.party_id) == 2
    expect suit.file(pat.client, pat.party_id) fails e and e.message.contains("You have a lawyer")
    for other in [copy dee.client, copy suit.clerk] {
      expect suit.file(other, pat.party_id) fails e and e.message.contains("don't represent")
    }

    expect suit.file(lee.client, dee.party_id) fails e and e.message.contains("don't represent")
    expect suit.file(joined("mal"), dee.party_id) fails e and e.kind is :not_found
    expect suit.file(dee.client, dee.party_id, :lawyers_only) fails e
      and e.message.contains("Only a lawyer")
  })
}

test "a lawyer can't file before they start, or once they've stopped" {
  play(() => {
    ((suit, pat, _, _), max) = (contested_suit(), enrolled("max"))
    _ = suit.appoint(max, pat.party_id, march_term(2, 3))
    for may_file in [false, true, false] {
      expect (suit.file(max.client, pat.party_id) fails _) != may_file
      wait(24h)
    }
  })
}

test "a closed case takes no filings until it's reopened" {
  play(() => {
    (suit, _, _, dee) = contested_suit()
    suit.clerk.send(Server.cases.set_closed(suit.id, true))
    expect suit.file(dee.client, dee.party_id) fails e and e.message.contains("is closed")
    suit.clerk.send(Server.cases.set_closed(suit.id, false))
    expect suit.file(dee.client, dee.party_id) == 1
  })
}

test "a filing isn't sent to a lawyer who joined after the filer checked the list" {
  play(() => {
    (suit, pat, lee, dee) = contested_suit()
    filing_it = suit.filing_call(lee.client, pat.party_id, :lawyers_only)
    _ = suit.appoint(enrolled("max"), dee.party_id)
    expect lee.client.send(filing_it) fails e and e.message.contains("service list has changed")
  })
}

test "a flood of filings stops at 100 for that account, case and day, even in a race" {
  set_time_limit(5m)
  play(() => {
    ((suit, pat, lee, dee), other) = (contested_suit(), new_suit("27-CV-2"))
    filing_it = suit.filing_call(dee.client, dee.party_id, :everyone)
    for number in 1..=99 { expect dee.client.send(filing_it) == number }
    simulate(only: [], () => {
      replies = tasks.map_index(2, _ => dee.client.post_call(filing_it))
      expect replies.count(it => it.status() == 200) == 1
      expect replies.count(it => it.contains("100 filings in this case today")) == 1
    })

    expect suit.file(lee.client, pat.party_id) == 101
    expect other.file(dee.client, other.add_party("Dee", dee.account_id)) == 1
    wait(14h)
    expect dee.client.send(filing_it) fails e and e.kind is :forbidden
    wait(1h)
    expect dee.client.send(filing_it) == 102
  })
}

test "filings that arrive together are numbered with no gap or repeat" {
  play(() => {
    (suit, pat, lee, dee) = contested_suit()
    filers = [(copy lee.client, pat.party_id), (copy dee.client, dee.party_id)]
    simulate(only: [], () => {
      numbers = tasks.map_index(4, i => suit.file(filers[i % 2].0, filers[i % 2].1))
      expect numbers.sorted() == [1, 2, 3, 4]
    })
  })
}

test "of a filing and the removal of a party on its list, just one goes through" {
  play(() => {
    suit = new_suit()
    (pat, acme) = (suit.add_litigant("pat"), suit.add_party("Acme"))
    calls = [
      pat.client.new_call(suit.filing_call(pat.client, pat.party_id, :everyone)),
      suit.clerk.new_call(Server.parties.remove(suit.id, acme, Seen.of(suit.details_of(acme)))),
    ]

    first = each(0, 1)
    simulate(only: [], () => {
      replies = tasks.map_index(2, i => calls[(first + i) % 2].send())
      expect replies.count(it => it.status() == 200) == 1
      expect replies.count(it => it.contains("service list")) == 1
      expect open_tasks(suit).size == suit.titles_for(pat.client).size
    })
  })
}

test "a filing that races a correction is refused or flagged, and is never left astray" {
  play(() => {
    ((suit, pat, lee, dee), max) = (contested_suit(), enrolled("max"))
    appearance = suit.appoint(max, dee.party_id)
    calls = [
      lee.client.new_call(suit.filing_call(lee.client, pat.party_id, :lawyers_only)),
      suit.clerk.new_call(Server.counsel.strike(appearance, Seen.of(march_term(1)))),
    ]

    first = each(0, 1)
    simulate(only: [], () => {
      replies = tasks.map_index(2, i => calls[(first + i) % 2].send())
      (filed, struck) = (replies[first], replies[1 - first])
      expect struck.status() == 200
      if filed.status() == 200 {
        expect open_tasks(suit).map(it => it.outstanding) == [:flagged(:record_corrected)]
      } else {
        expect filed.contains("service list has changed") and suit.titles_for(lee.client).is_empty()
      }
    })
  })
}

test "a filing is entered once, even if the server crashes or its disk fails" {
  play(() => {
    (suit, _, _, dee) = contested_suit()
    filing_it = suit.filing_call(dee.client, dee.party_id, :everyone)
    same_call = dee.client.with_header("idempotency-key", "first")
    _ = simulate(() => same_call.post_call(filing_it))
    expect same_call.send(filing_it) == 1
    expect suit.file(dee.client, dee.party_id) == 2
  })
}

// ## Through the page

fn draft_a_filing(suit: Suit, filer: TestClient) -> BrowserTab {
  tab = suit.tab_for(filer)
  tab.click("New filing")
  tab.type("Title", "Offer")
  tab.type("Text", "We offer $5.")
  tab
}

test "a lawyer sees who will be served, and the list is issued as shown" with test_tabs {
  play(() => {
    (suit, pat, lee, _) = contested_suit()
    tab = draft_a_filing(suit, lee.client)
    expect tab.texts(css(".service")) == ["Through lee", "In person, through their account"]
    tab.click("Lawyers only")
    expected: List<Text> = ["Through lee", "No recipient: no lawyer to take a lawyers-only filing"]
    expect tab.texts(css(".service")) == expected
    tab.click("File and serve")
    expect tab.is_visible("We offer $5.") and tab.texts(css(".issued .service")) == expected
    expect suit.titles_for(pat.client) == ["(withheld)"]
  })
}

test "a lawyer has to choose who may read a filing, and a reload keeps their choice"
    with test_tabs {
  play(() => {
    (suit, pat, lee, _) = contested_suit()
    tab = draft_a_filing(suit, lee.client)
    tab.click("File and serve")
    expect suit.titles_for(pat.client).is_empty()
    tab.click("Lawyers only")
    tab.reload()
    tab.click("File and serve")
    expect suit.titles_for(pat.client) == ["(withheld)"]
  })
}

test "the form is offered only to those who may file" with test_tabs {
  play(() => {
    (suit, pat, _, dee) = contested_suit()
    expect not draft_a_filing(suit, dee.client).is_visible("Lawyers only")
    for other in [copy pat.client, copy suit.clerk] {
      tab = suit.tab_for(other)
      expect not tab.is_visible("New filing")
      tab.visit("/cases/{suit.id}/new-filing")
      expect tab.has_text(css("h1"), "You can't file here today.")
    }
  })
}

test "a filing is entered once, whatever the network does" with test_tabs {
  play(() => {
    (suit, _, _, dee) = contested_suit()
    tab = draft_a_filing(suit, dee.client)
    tab.set_network(each(:lost_request(1), :lost_reply(1), :repeat(5s)))
    tab.click("File and serve")
    wait(45s)
    expect suit.titles_for(dee.client) == ["Offer"] and tab.is_visible("Filed by dee")
  })
}
