import test_tabs { css }
import server/scenarios { wait }
import ./main { play }
import ./model/party { march_term }
import ./people { id_of }
import ./scenes { enrolled, new_suit }

with scenarios

test "a clerk replaces a lawyer, and the party's card shows both of their dates" with test_tabs {
  play(() => {
    (suit, lee, _) = (new_suit(), enrolled("lee"), enrolled("max"))
    _ = suit.appoint(lee, suit.add_party("Acme"))
    tab = suit.tab_for(suit.clerk, "parties")
    tab.click("Add a lawyer for Acme")
    tab.type("Lawyer", "max")
    tab.click("max (max@example.com)")
    tab.type("Starts on", "2027-03-02")
    tab.type("In place of", "lee")
    tab.click("Record")
    expect tab.texts(css(".lawyer small"))
      == ["Started Mar 1, 2027, stops Mar 2, 2027", "Starts Mar 2, 2027"]
    expect tab.texts(css(".lawyer .badge")) == ["Of record", "Upcoming"]
  })
}

test "a screen that's left open over midnight shows who has left" with test_tabs {
  play(() => {
    suit = new_suit()
    _ = suit.appoint(enrolled("lee"), suit.add_party("Acme"), march_term(1, 2))
    wait(14h + 55m)
    tab = suit.tab_for(suit.clerk, "parties")
    expect tab.texts(css(".lawyer .badge")) == ["Of record"]
    wait(7m)
    expect tab.texts(css(".lawyer .badge")) == ["Left"]
  })
}

test "a lawyer can be stopped today, but not before they started" with test_tabs {
  play(() => {
    suit = new_suit()
    _ = suit.appoint(enrolled("lee"), suit.add_party("Acme"))
    tab = suit.tab_for(suit.clerk, "parties")
    tab.click("Actions for lee")
    tab.click("Stop, or change dates")
    tab.type("Stops on", "2027-02-28")
    tab.click("Save")
    expect tab.has_text(css("dialog"), "A lawyer can't stop before they start.")
    tab.type("Stops on", "2027-03-01")
    tab.click("Save")
    expect tab.texts(css(".lawyer .badge")) == ["Left"]
  })
}

test "each party's card says how they'd be served today" with test_tabs {
  play(() => {
    (suit, lee, max) = (new_suit(), enrolled("lee"), enrolled("max"))
    acme = suit.add_party("Acme")
    _ = (suit.appoint(lee, acme), suit.appoint(max, acme), suit.add_litigant("pat"))
    suit.set_address(suit.add_party("Bolt"), "1 Quay St")
    suit.clerk.send(Server.people.invite("Ivy", "ivy@example.com", :member))
    _ = suit.add_party("Ivy", id_of(suit.clerk, "ivy"))
    tab = suit.tab_for(suit.clerk, "parties")
    expect tab.texts(css(".service")) == [
      "Through lee and max",
      "In person, through their account",
      "By post to 1 Quay St",
      "No recipient: no lawyer, working account or address",
    ]

    for lawyer in [lee, max] { suit.clerk.send(Server.people.set_disabled(lawyer.id, true)) }
    tab.reload()
    expect tab.texts(css(".service"))[0] == "No recipient: their lawyer can't sign in"
  })
}

// The chart runs from March 1 to 30 days after March 21, so each of its 50 days is 2% wide.
test "the chart puts each lawyer's bar at their dates" with test_tabs {
  play(() => {
    suit = new_suit()
    acme = suit.add_party("Acme")
    _ = suit.appoint(enrolled("max"), acme, march_term(21))
    _ = suit.appoint(enrolled("lee"), acme, march_term(1, 11))
    wait(48h)
    tab = suit.tab_for(suit.clerk, "parties")
    expect tab.attribute(css(".bar-acting"), "title") == "lee"
    expect tab.attribute(css(".bar-acting"), "style") == "margin-left: 0%; width: 20%;"
    expect tab.attribute(css(".bar-upcoming"), "style") == "margin-left: 40%; width: 60%;"
    expect tab.attribute(css(".today"), "style") == "left: 4%;"
    expect tab.texts(css(".ends small")) == ["Mar 1, 2027", "Apr 20, 2027"]
  })
}

// This chart has 50 days too.
test "the chart marks just the days between two lawyers on which a party has none" with test_tabs {
  play(() => {
    (suit, lee, max, sam) = (new_suit(), enrolled("lee"), enrolled("max"), enrolled("sam"))
    (acme, bolt, cog) = (suit.add_party("Acme"), suit.add_party("Bolt"), suit.add_party("Cog"))
    for (lawyer, party_id, term) in [
      (copy lee, copy acme, march_term(1, 11)),
      (copy max, copy acme, march_term(2, 4)),    // Lee outlasts Max.
      (copy sam, copy acme, march_term(13, 13)),  // This covers no day.
      (copy max, acme, march_term(21)),
      (copy lee, copy bolt, march_term(3, 5)),  // This is a handover, and nobody follows it.
      (copy max, bolt, march_term(5, 9)),
      (lee, copy cog, march_term(1)),  // Lee covers the days between the others.
      (max, copy cog, march_term(2, 4)),
      (sam, cog, march_term(8)),
    ] {
      _ = suit.appoint(lawyer, party_id, term)
    }

    tab = suit.tab_for(suit.clerk, "parties")
    expect tab.texts(css(".bar-gap")) == ["No lawyer"]
    expect tab.attribute(css(".bar-gap"), "title")
      == "No lawyer from Mar 11, 2027 until Mar 21, 2027"
    expect tab.attribute(css(".bar-gap"), "style") == "margin-left: 20%; width: 20%;"
  })
}

test "a lawyer who is off the record isn't told a party's address" {
  play(() => {
    (suit, lee) = (new_suit(), enrolled("lee"))
    acme = suit.add_party("Acme")
    _ = suit.appoint(lee, acme, march_term(1, 1))
    suit.set_address(acme, "1 Quay St")
    reply = lee.client.post_call(Server.roster.list(suit.id))
    expect reply.contains("Acme") and not reply.contains("Quay")
  })
}
