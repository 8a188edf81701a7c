import tasks
import test_tabs { BrowserTab, css }
import server/scenarios { TestClient, checkpoint, kill, start, wait }
import ./cases
import ./docket
import ./inbox
import ./main { play }
import ./model/party { march, march_term }
import ./model/service { Recipient }
import ./scenes {
  Cast, Suit, enrolled, fill_in_document, list_of, mail_counts, new_suit, on_march_10,
}

with scenarios

// Lee has entered filing 1, for everyone.
fn with_a_motion_filed() -> Cast {
  cast = on_march_10()
  _ = cast.suit.file(cast.lee.client, cast.pat.party_id, title: "Motion to compel")
  cast
}

// Gives what each filing responds to.
fn targets(suit: Suit) -> List<Int?> {
  suit.clerk.send(Server.docket.list(suit.id)).map(row => {
    suit.clerk.send(Server.docket.one(suit.id, row.number)).filing.responds_to
  })
}

// Filings 2, 4 and 5 respond to filing 1, and filing 3 to filing 2.
fn with_five_filings() -> Cast {
  cast = with_a_motion_filed()
  Cast { suit, pat, lee, bo, cam, .. } = cast
  _ = suit.file(cam.client, cam.party_id, title: "Opposition", responds_to: 1)
  _ = suit.file(lee.client, pat.party_id, title: "Reply", responds_to: 2)
  _ = suit.clerk.send(suit.paper_call(bo, none, march(8), title: "Objection", responds_to: 1))
  _ = suit.clerk.send(
    suit.court_call(:order("Judge Amari"), title: "Order to produce", responds_to: 1)
  )
  cast
}

fn responses_to(number: Int, suit: Suit, reader: TestClient) -> List<Int> {
  reader.send(Server.docket.one(suit.id, number)).responses.map(it => it.number)
}

const to_the_motion = "Responds to filing 1: Motion to compel"

// ## Entering one

test "a filing of any kind is refused if it responds to a number that its case doesn't have" {
  play(() => {
    (Cast { suit, bo, cam, .. }, other) = (with_a_motion_filed(), new_suit("27-CV-2"))
    _ = other.add_party("Acme")
    for number in 1..=2 { expect other.clerk.send(other.court_call(:notice)) == number }
    wait(30s)  // Filing 1's mail goes out meanwhile.
    since = checkpoint()
    for responds_to in [0, 2, -1, Int.max_value()] {
      for (sender, call) in [
        (
          copy cam.client,
          suit.filing_call(cam.client, cam.party_id, :everyone, responds_to: responds_to),
        ),
        (copy suit.clerk, suit.paper_call(bo, none, march(8), responds_to: responds_to)),
        (copy suit.clerk, suit.court_call(:notice, responds_to: responds_to)),
        (copy suit.clerk, suit.court_call(:notice, strikes: 1, responds_to: responds_to)),
      ] {
        expect sender.send(call) fails e and e.message == "This case has no filing {responds_to}."
      }
    }

    expect suit.titles_for(cam.client) == ["Motion to compel"]
    expect mail_counts(since, ["lee", "cam"]) == [0, 0]
    expect suit.file(cam.client, cam.party_id, responds_to: 1) == 2 and targets(suit) == [none, 1]
  })
}

test "someone who may not file can't learn from a refusal which numbers a case has" {
  play(() => {
    Cast { suit, cam, .. } = with_a_motion_filed()
    max = enrolled("max")
    _ = suit.appoint(max, cam.party_id, march_term(20))
    for number in [1, 2] {
      expect suit.file(max.client, cam.party_id, responds_to: number) fails e
        and e.message == "You don't represent that party today."
    }
  })
}

test "responses that are sent at once are all entered, even while their filing is struck" {
  play(() => {
    Cast { suit, pat, lee, cam, .. } = with_a_motion_filed()
    calls = [
      cam.client.new_call(suit.filing_call(cam.client, cam.party_id, :everyone, responds_to: 1)),
      lee.client.new_call(suit.filing_call(lee.client, pat.party_id, :everyone, responds_to: 1)),
      suit.clerk.new_call(suit.court_call(:notice, strikes: 1, responds_to: 1)),
    ]

    simulate(only: [], () => {
      expect tasks.map_index(3, i => calls[i].send()).all(it => it.status() == 200)
    })

    expect targets(suit) == [none, 1, 1, 1] and responses_to(1, suit, cam.client) == [2, 3, 4]
  })
}

// ## What it responds to

// Gives each line that shows on the screen, or on paper, and says what a filing responds to.
fn response_lines(tab: BrowserTab) -> List<Text> {
  tab.texts(css("td small, .paper p")).filter(it => it.starts_with("Responds to"))
}

fn print(tab: BrowserTab) -> List<Text> {
  tab.set_printing(true)
  lines = response_lines(tab)
  tab.set_printing(false)
  lines
}

test "the docket, the inbox, its page and its printed copy say what a filing responds to"
    with test_tabs {
  set_time_limit(2m)
  play(() => {
    Cast { suit, pat, lee, cam, .. } = with_a_motion_filed()
    expect suit.file(cam.client, cam.party_id, title: "Opposition", responds_to: 1) == 2
    for reader in [copy pat.client, copy lee.client, copy cam.client, copy suit.clerk] {
      tab = suit.tab_for(reader)
      expect response_lines(tab) == [to_the_motion]
      tab.click(to_the_motion)
      expect tab.is_visible("The text of Motion to compel.") and response_lines(tab).is_empty()
      tab.back()
      tab.click("Opposition")
      expect response_lines(tab) == [to_the_motion] and print(tab) == [to_the_motion]
      tab.click(to_the_motion)
      expect tab.is_visible("The text of Motion to compel.")
      tab.close()
    }

    lees = lee.client.open_tab("/inbox")
    lees.click(to_the_motion)
    expect lees.address() == "/cases/{suit.id}/filings/1"
    expect list_of(suit, 2) == [
      :through_counsel([Recipient { account_id: lee.id, name: "lee" }]),
      :by_post("1 Quay St"),
      :in_person(Recipient { account_id: cam.account_id, name: "cam" }),
    ]
  })
}

test "searching the docket for a title finds its responses, and not the responses to those"
    with test_tabs {
  play(() => {
    Cast { suit, pat, .. } = with_five_filings()
    tab = suit.tab_for(pat.client)
    tab.type("Search the docket", "compel")
    wait(1s)
    expect tab.texts(css("tbody td:first-child")) == ["5", "4", "2", "1"]
  })
}

// Filing 1 is for lawyers only, or else it's struck. Filing 2 is a notice that responds to it.
fn with_a_secret_answered(is_struck: Bool) -> Cast {
  cast = on_march_10()
  Cast { suit, pat, lee, .. } = cast
  _ = suit.file(
    lee.client,
    pat.party_id,
    if is_struck { :everyone } else { :lawyers_only },
    "Secret",
  )
  _ = suit.clerk.send(suit.court_call(:notice, responds_to: 1))
  if is_struck { _ = suit.clerk.send(suit.court_call(:notice, strikes: 1)) }
  cast
}

const bare = "Responds to filing 1"
const titled = "Responds to filing 1: Secret"

test "a response shows a lawyers-only or a struck title only to those who may read it"
    with test_tabs {
  set_time_limit(2m)
  is_struck = each(false, true)
  play(() => {
    Cast { suit, lee, cam, .. } = with_a_secret_answered(is_struck)
    expect not cam.client.post_call(Server.docket.list(suit.id)).contains("Secret")
    expect not cam.client.post_call(Server.docket.one(suit.id, 2)).contains("Secret")
    expect not cam.client.post_call(Server.inbox.list()).contains("Secret")
    (cams, lees) = (cam.client.open_tab("/"), lee.client.open_tab("/"))
    for address in [Text("/inbox"), "/cases/{suit.id}/filings/2", "/cases/{suit.id}"] {
      cams.visit(address)
      lees.visit(address)
      expect response_lines(cams) == [bare]
      expect response_lines(lees) == [if is_struck { bare } else { titled }]
    }

    cams.type("Search the docket", "secret")
    wait(1s)
    expect cams.count(css(".filing-title")) == 0
  })
}

test "a copy that a clerk prints gives no title that its audience may not read" with test_tabs {
  set_time_limit(2m)
  is_struck = each(false, true)
  play(() => {
    Cast { suit, pat, lee, .. } = with_a_secret_answered(is_struck)
    tab = suit.clerk.open_tab("/cases/{suit.id}/filings/2")
    expect response_lines(tab) == [titled] and print(tab) == [bare]
    tab.set_printing(true)
    expect tab.is_visible("The text of Ruling.") and not tab.screen().contains("Secret")

    // A lawyers-only copy never goes to a party.
    number = suit.file(lee.client, pat.party_id, :lawyers_only, responds_to: 1)
    tab.visit("/cases/{suit.id}/filings/{number}")
    expect print(tab) == [if is_struck { bare } else { titled }]
  })
}

// ## Its responses

test "a filing's page lists its own responses, oldest first, by the day that each was entered"
    with test_tabs {
  set_time_limit(2m)
  restarts = each(false, true)
  play(() => {
    Cast { suit, pat, .. } = with_five_filings()
    wait(24h)
    if restarts {
      kill()
      start([])
    }

    tab = pat.client.open_tab("/cases/{suit.id}/filings/1")
    expect tab.texts(css(".responses a")) == ["Opposition", "Objection", "Order to produce"]
    expect tab.texts(css(".responses small")) == [2, 4, 5].map(it => "Filing {it} · Mar 10, 2027")
    tab.click("Opposition")
    expect response_lines(tab) == [to_the_motion] and tab.texts(css(".responses a")) == ["Reply"]
    tab.click("Reply")
    expect response_lines(tab) == ["Responds to filing 2: Opposition"]
    expect not tab.is_visible("Responses")
  })
}

test "a filer can respond to their own filing, and another case's responses aren't listed" {
  play(() => {
    (Cast { suit, pat, lee, .. }, other) = (with_a_motion_filed(), new_suit("27-CV-2"))
    _ = other.add_party("Acme")
    _ = other.clerk.send(other.court_call(:notice))
    expect other.clerk.send(other.court_call(:notice, responds_to: 1)) == 2
    expect suit.file(lee.client, pat.party_id, title: "Affidavit") == 2
    expect suit.file(lee.client, pat.party_id, title: "Supplement", responds_to: 1) == 3
    expect targets(suit) == [none, none, 1] and responses_to(1, suit, suit.clerk) == [3]
  })
}

test "an order in a closed case responds to one filing and strikes another" with test_tabs {
  play(() => {
    Cast { suit, pat, lee, .. } = with_a_motion_filed()
    _ = suit.file(lee.client, pat.party_id)
    suit.clerk.send(Server.cases.set_closed(suit.id, true))
    expect suit.clerk.send(suit.court_call(:order("Judge Amari"), strikes: 2, responds_to: 1)) == 3
    tab = pat.client.open_tab("/cases/{suit.id}/filings/3")
    expect tab.is_visible("Strikes filing 2")
    tab.click(to_the_motion)
    expect tab.is_visible("The text of Motion to compel.") and not tab.screen().contains("Struck")
    expect tab.texts(css(".responses small")) == ["Filing 3 · Mar 10, 2027"]
    tab.click("Ruling")
    tab.click("Strikes filing 2")
    expect tab.is_visible("Struck by filing 3") and not tab.is_visible("Responses")
  })
}

test "a lawyers-only or a struck response is listed without its title, and no list is printed"
    with test_tabs {
  set_time_limit(2m)
  play(() => {
    Cast { suit, pat, lee, cam, .. } = with_a_motion_filed()
    _ = suit.file(lee.client, pat.party_id, :lawyers_only, "Secret offer", responds_to: 1)
    _ = suit.file(cam.client, cam.party_id, title: "Secret slur", responds_to: 1)
    _ = suit.clerk.send(suit.court_call(:notice, strikes: 3))
    expect not cam.client.post_call(Server.docket.one(suit.id, 1)).contains("Secret")
    (cams, nells) = (
      cam.client.open_tab("/cases/{suit.id}/filings/1"),
      suit.clerk.open_tab("/cases/{suit.id}/filings/1"),
    )
    expect cams.texts(css(".responses a")) == ["Title withheld", "Title withheld"]
    expect cams.texts(css(".responses .badge")) == ["Lawyers only", "Struck by filing 4"]
    expect nells.texts(css(".responses a")) == ["Secret offer", "Secret slur"]
    nells.set_printing(true)
    expect nells.is_visible("The text of Motion to compel.")
      and not nells.screen().contains("Secret")
  })
}

test "a lawyer who has left learns nothing of a filing that wasn't served on them, but its number" {
  play(() => {
    (Cast { suit, pat, lee, cam, .. }, max) = (with_a_motion_filed(), enrolled("max"))
    leaving = suit.appoint(max, cam.party_id, march_term(10))
    _ = suit.file(max.client, cam.party_id, title: "Opposition", responds_to: 1)
    _ = suit.file(lee.client, pat.party_id, title: "Reply", responds_to: 2)
    suit.set_term(leaving, march_term(10, 11))
    wait(24h)
    _ = suit.file(lee.client, pat.party_id, title: "Further reply", responds_to: 2)
    expect responses_to(2, suit, max.client) == [3] and responses_to(2, suit, lee.client) == [3, 4]
    expect max.client.send(Server.docket.one(suit.id, 2)).responds_to?.number == 1
    expect not max.client.post_call(Server.docket.one(suit.id, 2)).contains("compel")
    expect not max.client.post_call(Server.docket.list(suit.id)).contains("compel")
  })
}

// ## Picking it on the form

const picker = "Filing that it responds to, if any"

fn pick(tab: BrowserTab, typed: Str, label: Str) {
  tab.type(picker, typed)
  tab.click(label)
}

fn file_from_form(tab: BrowserTab, title: Str) {
  tab.type("Title", title)
  tab.type("Text", "As follows.")
  tab.click("File and serve")
}

test "a party picks a filing by its title or its number, even one that they can't read, or none"
    with test_tabs {
  set_time_limit(2m)
  play(() => {
    Cast { suit, pat, lee, cam, .. } = with_a_motion_filed()
    _ = suit.file(lee.client, pat.party_id, :lawyers_only, "Secret")
    form = "/cases/{suit.id}/new-filing"
    tab = cam.client.open_tab(form)
    pick(tab, "compel", "1. Motion to compel")
    file_from_form(tab, "Opposition")
    expect response_lines(tab) == [to_the_motion]

    tab.visit(form)
    pick(tab, "2", "2. Title withheld")
    file_from_form(tab, "Request")
    expect response_lines(tab) == ["Responds to filing 2"]

    tab.visit(form)
    tab.type(picker, "5")
    file_from_form(tab, "Affidavit")
    expect tab.has_text(css(".field-error"), "Choose one of the options.")
    tab.type(picker, "")
    file_from_form(tab, "Affidavit")
    expect tab.is_visible("Filing 5") and response_lines(tab).is_empty()
    expect targets(suit) == [none, none, 1, 2, none]
  })
}

test "a clerk picks one for a paper, and for a notice that also strikes" with test_tabs {
  set_time_limit(2m)
  play(() => {
    suit = with_a_motion_filed().suit
    tab = suit.clerk.open_tab("/cases/{suit.id}/new-paper")
    tab.type("On behalf of", "Bo")
    pick(tab, "1", "1. Motion to compel")
    fill_in_document(tab)
    tab.click("Enter and serve")
    tab.click("Strike this filing")
    tab.type("Kind", "Notice")
    pick(tab, "motion", "1. Motion to compel")
    fill_in_document(tab)
    tab.click("Enter and serve")
    expect tab.is_visible("Strikes filing 2") and targets(suit) == [none, 1, 1]
  })
}

// Stet can't put a pick back, so it quotes the typing instead (stet doc WEB.typing).
test "a reload keeps what was typed, and never refills the form without its pick" with test_tabs {
  is_picked = each(false, true)
  play(() => {
    Cast { suit, cam, .. } = with_a_motion_filed()
    tab = cam.client.open_tab("/cases/{suit.id}/new-filing")
    tab.type("Text", "As follows.")
    if is_picked { pick(tab, "compel", "1. Motion to compel") }
    wait(5s)
    tab.reload()
    wait(5s)
    expect tab.value("Text") == if is_picked { "" } else { "As follows." }
    expect tab.screen().contains("As follows.") and tab.value(picker) == ""
  })
}
