import test_tabs { css }
import server/scenarios
import ./main { play }
import ./people { id_of, invited }
import ./scenes { enrolled, new_suit }
import ./roster
import ./cases

with scenarios

test "a clerk adds a party, who then sees the case but can't change it" with test_tabs {
  play(() => {
    (suit, (pat, _)) = (new_suit(), invited("pat"))
    office = suit.tab_for(suit.clerk, "parties")
    office.click("Add a party")
    office.type("Name", "Pat Okafor")
    office.type("Account", "pat@")
    office.click("pat (pat@example.com)")
    office.click("Add party")

    home = pat.open_tab("/")
    home.click("Pat v. Dee")
    home.click("Parties and counsel")
    expect home.texts(css(".party h2")) == ["Pat Okafor"] and not home.is_visible("Add a party")
    expect pat.send(Server.roster.list(suit.id))[0].details is none
    adding = Server.parties.add(suit.id, PartyDetails { name: "Dee", side: :defendant })
    expect pat.send(adding) fails e and e.kind is :forbidden
    expect pat.send(Server.cases.history(suit.id)) fails e and e.kind is :forbidden
  })
}

test "an account that was linked by mistake loses the case when it's unlinked" with test_tabs {
  play(() => {
    suit = new_suit()
    pat = suit.add_litigant("pat")
    office = suit.tab_for(suit.clerk, "parties")
    office.click("Actions for pat")
    office.click("Edit name, account or address")
    office.type("Account", "")
    office.click("Save")
    expect pat.client.send(Server.cases.list()).is_empty()
    expect pat.client.send(Server.roster.list(suit.id)) fails e and e.kind is :not_found
  })
}

test "a clerk removes a party who was entered by mistake" with test_tabs {
  play(() => {
    suit = new_suit()
    _ = (suit.add_party("Acme"), suit.add_party("Acne"))
    office = suit.tab_for(suit.clerk, "parties")
    office.click("Actions for Acne")
    office.click("Remove from the case")
    office.click("Remove")
    expect office.texts(css(".party h2")) == ["Acme"]
  })
}

test "a clerk whose screen is out of date can't overwrite or remove a party" {
  play(() => {
    suit = new_suit()
    acme = suit.add_party("Acme")
    seen = suit.details_of(acme)
    suit.set_address(acme, "1 Quay St")
    renaming = Server.parties.update(
      suit.id,
      acme,
      Edit.of(seen, PartyDetails { ..seen, name: "Ace" }),
      none,
    )
    expect suit.clerk.send(renaming) fails e and e.code == "changed_elsewhere"
    expect suit.clerk.send(Server.parties.remove(suit.id, acme, Seen.of(seen))) fails e
      and e.code == "changed_elsewhere"
  })
}

test "a clerk can't record themselves, or keep a case that names them" {
  play(() => {
    (suit, (cy, cy_id)) = (new_suit(), invited("cy", :clerk))
    adding =
      Server.parties.add(suit.id, PartyDetails { name: "Cy", side: :plaintiff, account_id: cy_id })
    expect cy.send(adding) fails e and e.message.contains("can't record yourself")
    _ = suit.clerk.send(adding)
    expect cy.send(Server.cases.set_closed(suit.id, true)) fails e
      and e.message.contains("names you")
    expect cy.send(Server.cases.history(suit.id)) fails e and e.kind is :forbidden
  })
}

test "a party's account has to exist, and then can't be deleted" {
  play(() => {
    suit = new_suit()
    expect suit.add_party("Pat", "nobody") fails e and e.message == "That account has been deleted."
    suit.clerk.send(Server.people.invite("Pat", "pat@example.com", :member))
    id = id_of(suit.clerk, "pat")
    _ = suit.add_party("Pat", id)
    expect suit.clerk.send(Server.people.withdraw(id)) fails e
      and e.message.contains("A case names")
  })
}

test "a party who is on a service list can't be removed" {
  play(() => {
    suit = new_suit()
    (pat, acme) = (suit.add_litigant("pat"), suit.add_party("Acme"))
    _ = suit.file(pat.client, pat.party_id)
    removing = Server.parties.remove(suit.id, acme, Seen.of(suit.details_of(acme)))
    expect suit.clerk.send(removing) fails e and e.message.contains("on a service list")
  })
}

test "a party who has a lawyer on record can't be removed" {
  play(() => {
    suit = new_suit()
    acme = suit.add_party("Acme")
    _ = suit.appoint(enrolled("lee"), acme)
    removing = Server.parties.remove(suit.id, acme, Seen.of(suit.details_of(acme)))
    expect suit.clerk.send(removing) fails e and e.message.contains("has lawyers on record")
  })
}
