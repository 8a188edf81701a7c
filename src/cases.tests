import test_tabs { css }
import server/scenarios { wait }
import ./account { joined, signed_in }
import ./main { play }
import ./model/party { march_term }
import ./scenes { contested_suit, enrolled, new_suit }

with scenarios

test "a clerk opens a case, but not a second with the same number" with test_tabs {
  play(() => {
    tab = signed_in("admin").open_tab("/")
    for number in ["27-CV-0142", " 27-cv-0142"] {
      tab.visit("/")
      tab.click("Open a case")
      tab.type("Case number", number)
      tab.type("Title", "Okafor v. Harbor Freight Lines")
      tab.click("Open case")
    }

    expect tab.is_visible("Another case already has that number.")
    tab.click("Cancel")
    expect tab.texts(css("a.row-link")) == ["Okafor v. Harbor Freight Lines"]
  })
}

test "someone who isn't a clerk can't open a case, or see one that doesn't name them" {
  play(() => {
    opening = Server.cases.open(Caption { number: "1", title: "A v. B" })
    stranger = joined("mal")
    expect stranger.send(opening) fails e and e.kind is :forbidden
    id = signed_in("admin").send(opening)
    expect stranger.send(Server.cases.heading(id)) fails e and e.kind is :not_found
    expect stranger.send(Server.cases.history(id)) fails e and e.kind is :not_found
    expect stranger.send(Server.cases.set_closed(id, true)) fails e and e.kind is :forbidden
    expect stranger.send(Server.cases.list()).is_empty()
  })
}

test "a clerk renames and closes a case, and its history says so" with test_tabs {
  play(() => {
    suit = new_suit()
    tab = suit.tab_for(suit.clerk, "history")
    tab.click("Manage")
    tab.click("Edit number and title")
    tab.type("Title", "Pat v. Dee Ltd")
    tab.click("Save")
    tab.click("Manage")
    tab.click("Close the case")
    expect tab.is_visible(
      "This case is closed, and takes no more filings, apart from the court's orders and notices."
    )
    expect tab.texts(css(".history p")) == [
      "Closed the case.",
      "Renamed it Pat v. Dee Ltd, no. 27-CV-1.",
      "Opened Pat v. Dee, no. 27-CV-1.",
    ]
    expect tab.texts(css(".history small"))[0] == "Chief Clerk · Mar 1, 2027, 9:00 AM"
  })
}

test "the list counts only the filings that each person may know of" with test_tabs {
  play(() => {
    ((suit, pat, lee, dee), max) = (contested_suit(), enrolled("max"))
    _ = suit.appoint(max, dee.party_id, march_term(1, 2))
    _ = suit.file(lee.client, pat.party_id)
    wait(24h)
    _ = suit.file(lee.client, pat.party_id)
    expect lee.client.open_tab("/").texts(css("tbody td"))
      == ["Pat v. Dee", "27-CV-1", "Counsel of record", "2", "Mar 2, 2027", "Open"]
    expect max.client.open_tab("/").texts(css("tbody td"))
      == ["Pat v. Dee", "27-CV-1", "Not on the record", "1", "Mar 1, 2027", "Open"]
  })
}
