import calls { Edit }
import test_tabs { css }
import server/scenarios { TestClient }
import ./main { play }
import ./model/person { Name }
import ./parties { PartyDetails }
import ./scenes { Motion, Suit, after_lees_motion, contested_suit, new_suit, rows_in }

with scenarios

// Lee enters 60 filings, so Acme has 60 flags, and Bo and Cy have 120 copies to post. Di's comes
// last, in another case.
fn long_desk() -> Suit {
  (suit, pat, lee, _) = contested_suit()
  for name in [Name("Bo"), "Cy"] { suit.set_address(suit.add_party(name), "1 Quay St") }
  _ = suit.add_party("Acme")
  for number in 1..=60 {
    _ = suit.file(lee.client, pat.party_id, title: if number == 58 { "Résumé" } else { "Motion" })
  }

  other = new_suit("27-XY-9")
  other.set_address(other.add_party("Di"), "2 Dock Rd")
  _ = other.clerk.send(other.court_call(:notice))
  suit
}

fn copies_in(clerk: TestClient, pile: Pile, search: Str = "") -> List<Text> {
  rows_in(clerk, pile, search).map(it => "{it.party_name} {it.task.number}")
}

test "the desk's pages have every row once, oldest first, and its search covers them all" {
  set_time_limit(2m)
  play(() => {
    clerk = long_desk().clerk
    expect copies_in(clerk, :flags) == List.filled_by(60, i => "Acme {i + 1}")
    expect copies_in(clerk, :post)
      == List.filled_by(120, i => "{["Bo", "Cy"][i % 2]} {i / 2 + 1}") + ["Di 1"]
    expect copies_in(clerk, :post, "RESUME") == ["Bo 58", "Cy 58"]
    expect copies_in(clerk, :post, " 60  cy ") == ["Cy 60"]
    expect copies_in(clerk, :post, "27-xy") == ["Di 1"]
    expect copies_in(clerk, :post, "cy pat") == List.filled_by(60, i => "Cy {i + 1}")
    expect copies_in(clerk, :flags, "cy").is_empty()
    for (asked, given) in [(Int.min_value(), 1), (0, 1), (4, 3), (Int.max_value(), 3)] {
      expect clerk.send(Server.follow_ups.waiting(:post, "", asked)).number == given
    }
  })
}

test "a row shows, and is found by, the name that its party has on the list" {
  play(() => {
    Motion { suit, bo, .. } = after_lees_motion()
    was = suit.details_of(bo)
    renaming = Edit.of(was, PartyDetails { ..was, name: "Robert" })
    _ = suit.clerk.send(Server.parties.update(suit.id, bo, renaming, none))
    for search in ["", "bo motion"] { expect copies_in(suit.clerk, :post, search) == ["Bo 1"] }
    expect copies_in(suit.clerk, :post, "robert").is_empty()
  })
}

test "a clerk turns the desk's pages, searches it, and settles a row wherever it is"
    with test_tabs {
  set_time_limit(2m)
  play(() => {
    tab = long_desk().clerk.open_tab("/desk")
    expect tab.texts(css(".stats dd"))[..2] == ["60", "121"]
    expect tab.texts(css("nav .count")) == ["182"]  // Acme has no recipient, too.
    expect tab.count(css(".flags .task")) == 50 and tab.count(css(".post .task")) == 50
    tab.click(css(".post nav button", text: "3"))
    expect tab.count(css(".flags .task")) == 50 and tab.count(css(".post .task")) == 21
    tab.click("Mark as posted: filing 1 for Di")
    expect tab.texts(css(".stats dd"))[1] == "120" and tab.count(css(".post .task")) == 20

    // A new search starts from its first page.
    tab.type("Search the copies", "bo")
    expect tab.is_visible("60 copies, oldest first")
      and tab.is_visible("Mark as posted: filing 1 for Bo")
    expect tab.has_text(css(".flags"), "None of these matches your search.")
    tab.type("Search the copies", "60")
    expect tab.texts(css(".flags b")) == ["Acme"] and tab.texts(css(".post b")) == ["Bo", "Cy"]
    tab.click("Mark as posted: filing 60 for Bo")
    expect tab.texts(css(".stats dd"))[..2] == ["60", "119"] and tab.texts(css(".post b")) == ["Cy"]
  })
}
