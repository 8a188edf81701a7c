import test_tabs { css }
import server/scenarios
import ./cases
import ./main { play }
import ./model/party { Term, march, march_term }
import ./people { invited }
import ./scenes { enrolled, new_suit }

with scenarios

test "the desk lists who has no recipient now, and who won't within 30 days" with test_tabs {
  play(() => {
    (suit, lee, max) = (new_suit(), enrolled("lee"), enrolled("max"))
    _ = suit.appoint(lee, suit.add_party("In 31 days"), Term {
      starts: march(1),
      stops: Date.of(2027, 4, 1),
    })

    _ = suit.appoint(lee, suit.add_party("In 30 days"), march_term(1, 31))
    for (name, successor_starts) in [("Handed over", 10), ("Missed a day", 11)] {
      party_id = suit.add_party(name)
      _ = suit.appoint(lee, party_id, march_term(1, 10))
      _ = suit.appoint(max, party_id, march_term(successor_starts))
    }

    _ = suit.appoint(lee, suit.add_litigant("pat").party_id, march_term(1, 5))
    _ = suit.add_party("Has nobody")

    tab = suit.clerk.open_tab("/desk")
    expect tab.texts(css(".gaps b")) == ["Has nobody", "Missed a day", "In 30 days"]
    expect tab.texts(css(".gaps .badge")) == ["Now", "From Mar 10, 2027", "From Mar 31, 2027"]
    expect tab.texts(css(".stats dd")) == ["0", "0", "1", "2"]
    expect tab.texts(css("nav .count")) == ["3"]

    suit.clerk.send(Server.cases.set_closed(suit.id, true))
    expect suit.clerk.send(Server.gaps.list()).is_empty()
    expect lee.client.send(Server.gaps.list()) fails e and e.kind is :forbidden
  })
}

test "a clerk isn't warned about a case that names them" {
  play(() => {
    (suit, (cy, cy_id)) = (new_suit(), invited("cy", :clerk))
    _ = (suit.add_party("Cy", cy_id), suit.add_party("Acme"))
    expect suit.clerk.send(Server.gaps.list()).size == 1
    expect cy.send(Server.gaps.list()).is_empty()
  })
}
