// What the scenes share: a case, and short ways for its clerk to record things in it.
import test_tabs { BrowserTab }
import server/scenarios { TestClient }
import ./account { signed_in }
import ./cases { Caption }

pub data Suit { clerk: TestClient, id: Text }

pub fn new_suit(number: Str = "27-CV-1") -> Suit {
  clerk = signed_in("admin")
  id = clerk.send(Server.cases.open(Caption { number, title: "Pat v. Dee" }))
  Suit { clerk, id }
}

pub fn Suit.tab_for(self, person: TestClient, section: Str = "docket") -> BrowserTab {
  person.open_tab("/cases/{@id}?section={section}")
}
