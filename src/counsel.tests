import server/scenarios { wait }
import ./cases { Standing }
import ./main { play }
import ./model/party { march_term }
import ./model/person { Profile }
import ./people { invited }
import ./scenes { Lawyer, Suit, enrolled, move_court, new_suit }

with scenarios

fn standing_in(suit: Suit, lawyer: Lawyer) -> Standing {
  lawyer.client.send(Server.cases.heading(suit.id)).standing
}

// Midnight in Tokyo is 15:00 UTC, which is six hours into a scene.
test "one lawyer replaces another at the court's midnight" {
  play(() => {
    (suit, lee, max) = (new_suit(), enrolled("lee"), enrolled("max"))
    move_court(suit.clerk, "Asia/Tokyo")
    acme = suit.add_party("Acme")
    first = suit.appoint(lee, acme)
    successor = Appointment { lawyer_id: max.id, term: march_term(2), replaces: first.id }
    _ = suit.clerk.send(Server.counsel.appoint(suit.id, acme, successor))

    wait(5h + 55m)
    expect standing_in(suit, lee) is :counsel and standing_in(suit, max) is :off_record
    wait(10m)
    expect standing_in(suit, lee) is :off_record and standing_in(suit, max) is :counsel
  })
}

test "replacing a lawyer never lengthens their term, or ends it before it starts" {
  play(() => {
    (suit, lee, max) = (new_suit(), enrolled("lee"), enrolled("max"))
    acme = suit.add_party("Acme")
    first = suit.appoint(lee, acme, march_term(3, 5))
    for day in [2, 6] {
      successor = Appointment { lawyer_id: max.id, term: march_term(day), replaces: first.id }
      expect suit.clerk.send(Server.counsel.appoint(suit.id, acme, successor)) fails e
        and e.message.contains("isn't acting")
    }
  })
}

test "a lawyer can come back or act for two parties, but can't be recorded twice for one" {
  play(() => {
    (suit, lee) = (new_suit(), enrolled("lee"))
    (acme, bolt) = (suit.add_party("Acme"), suit.add_party("Bolt"))
    first = suit.appoint(lee, acme, march_term(1, 5))
    expect suit.appoint(lee, acme, march_term(4)) fails e
      and e.message.contains("already represents")
    _ = (suit.appoint(lee, acme, march_term(5)), suit.appoint(lee, bolt))
    expect suit.set_term(first, march_term(1, 6)) fails e
      and e.message.contains("already represents")
    expect lee.client.send(Server.cases.list()).size == 1
  })
}

test "only someone on the roll is recorded as a lawyer, and they stay on it while they act" {
  play(() => {
    (suit, lee, (client, id)) = (new_suit(), enrolled("lee"), invited("ann"))
    acme = suit.add_party("Acme")
    expect suit.appoint(Lawyer { client, id }, acme) fails e
      and e.message.contains("isn't on the roll")

    entry = suit.appoint(lee, acme)
    change = Edit.of(Profile { name: "lee", bar_number: "1" }, Profile { name: "lee" })
    expect suit.clerk.send(Server.people.update(lee.id, change)) fails e
      and e.message.contains("27-CV-1")
    suit.set_term(entry, march_term(1, 1))
    _ = suit.clerk.send(Server.people.update(lee.id, change))
    expect suit.set_term(entry, march_term(1)) fails e and e.message.contains("isn't on the roll")
  })
}

test "nobody is made both a party and a lawyer, in either order" {
  play(() => {
    (suit, lee, max) = (new_suit(), enrolled("lee"), enrolled("max"))
    lees_side = suit.add_party("Lee", lee.id)
    expect suit.appoint(lee, lees_side) fails e and e.message.contains("both a party and a lawyer")
    _ = suit.appoint(max, lees_side)
    expect suit.add_party("Max", max.id) fails e and e.message.contains("both a party and a lawyer")
  })
}

test "a lawyer can't change their own dates, and loses the case when their entry is struck" {
  play(() => {
    (suit, lee) = (new_suit(), enrolled("lee"))
    entry = suit.appoint(lee, suit.add_party("Acme"), march_term(1, 2))
    staying = Server.counsel.change_dates(entry, Edit.of(march_term(1, 2), march_term(1)))
    expect lee.client.send(staying) fails e and e.kind is :forbidden

    expect suit.clerk.send(Server.counsel.strike(entry, Seen.of(march_term(1)))) fails e
      and e.code == "changed_elsewhere"
    suit.clerk.send(Server.counsel.strike(entry, Seen.of(march_term(1, 2))))
    expect standing_in(suit, lee) fails e and e.kind is :not_found
  })
}

test "a former lawyer who becomes a clerk can't put themselves back on the case, or strike their entry" {
  play(() => {
    (suit, lee, ended) = (new_suit(), enrolled("lee"), march_term(1, 1))
    entry = suit.appoint(lee, suit.add_party("Acme"), ended)
    suit.clerk.send(Server.people.set_role(lee.id, :chief_clerk))
    returning = Server.counsel.change_dates(entry, Edit.of(ended, march_term(1)))
    expect lee.client.send(returning) fails e and e.message.contains("names you")
    expect lee.client.send(Server.counsel.strike(entry, Seen.of(ended))) fails e
      and e.message.contains("names you")
  })
}
