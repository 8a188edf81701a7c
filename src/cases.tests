import test_tabs { css }
import server/scenarios
import ./account { joined, signed_in }
import ./main { play }

with scenarios

test "a clerk opens a case, but not a second with the same number" with test_tabs {
  play(() => {
    tab = signed_in("admin").open_tab("/")
    for number in ["27-CV-0142", " 27-cv-0142"] {
      tab.visit("/")
      tab.click("Open a case")
      tab.type("Case number", number)
      tab.type("Title", "Okafor v. Harbor Freight Lines")
      tab.click("Open case")
    }

    expect tab.is_visible("Another case already has that number.")
    tab.click("Cancel")
    expect tab.texts(css("a.row-link")) == ["Okafor v. Harbor Freight Lines"]
  })
}

test "someone who isn't a clerk can't open a case, or see one that doesn't name them" {
  play(() => {
    opening = Server.cases.open(Caption { number: "1", title: "A v. B" })
    stranger = joined("mal")
    expect stranger.send(opening) fails e and e.kind is :forbidden
    _ = signed_in("admin").send(opening)
    expect stranger.send(Server.cases.list()).is_empty()
  })
}
