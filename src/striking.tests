import calls { Seen }
import tasks
import test_tabs { css }
import server/scenarios { checkpoint, kill, start, wait }
import ./account { signed_in }
import ./cases
import ./docket
import ./follow_ups
import ./inbox
import ./main { play }
import ./model/party { march, march_term }
import ./parties
import ./people
import ./scenes {
  Cast, Suit, enrolled, fill_in_document, inbox_of, mail_counts, new_suit, on_march_10, open_tasks,
  parties_on_desk,
}

with scenarios

// Lee has entered filing 1, for everyone.
fn with_a_secret_filed() -> Cast {
  cast = on_march_10()
  _ = cast.suit.file(cast.lee.client, cast.pat.party_id, title: "Secret")
  cast
}

fn strike(suit: Suit, number: Int) -> Int {
  suit.clerk.send(suit.court_call(:notice, strikes: number))
}

fn marks(suit: Suit) -> List<Int?> {
  suit.clerk.send(Server.docket.list(suit.id)).map(it => it.struck_by)
}

test "a struck filing opens only to the clerks, keeps its list and leaves the desk" {
  restarts = each(false, true)
  play(() => {
    Cast { suit, pat, lee, bo, cam, .. } = with_a_secret_filed()
    reading = Server.docket.one(suit.id, 1)
    (first_read, stale) = (cam.client.send(reading), Seen.of(open_tasks(suit)[0]))
    expect first_read.document?.title == "Secret" and strike(suit, 1) == 2
    if restarts {
      kill()
      start([])
    }

    for reader in [pat.client, cam.client, lee.client] {
      expect suit.titles_for(reader) == ["(withheld)", "Ruling"]
      shown = reader.send(reading)
      expect shown.struck_by == 2 and shown.filing == first_read.filing
      expect not reader.post_call(reading).contains("Secret")
      expect not reader.post_call(Server.docket.list(suit.id)).contains("Secret")
      expect not reader.post_call(Server.inbox.list()).contains("Secret")
    }

    expect inbox_of(cam.client) == [2, 1] and cam.client.send(Server.inbox.count_new()) == 1
    expect suit.clerk.send(reading).document?.text == "The text of Secret."
    expect parties_on_desk(suit) == [(2, bo)]
    for call in [
      Server.follow_ups.mark_posted(stale),
      Server.follow_ups.serve(stale),
      Server.follow_ups.excuse(stale, "Ruled."),
    ] {
      expect suit.clerk.send(call) fails e and e.message.contains("has been struck")
    }
  })
}

test "a struck filing's entry is seen by just those who saw it before, and no named clerk reads it" {
  play(() => {
    (Cast { suit, pat, lee, cam, .. }, max, sam) = (on_march_10(), enrolled("max"), enrolled("sam"))
    leaving = suit.appoint(max, cam.party_id)
    _ = suit.appoint(sam, cam.party_id, march_term(20))
    _ = suit.file(lee.client, pat.party_id)
    suit.set_term(leaving, march_term(1, 10))
    for id in [copy max.id, copy lee.id, pat.account_id] {
      signed_in("admin").send(Server.people.set_role(id, :clerk))
    }

    expect suit.titles_for(max.client) == ["Motion"] and strike(suit, 1) == 2
    expect suit.titles_for(max.client) == ["(withheld)"] and suit.titles_for(sam.client).is_empty()
    for named in [lee.client, pat.client] {
      expect suit.titles_for(named) == ["(withheld)", "Ruling"]
    }
  })
}

test "a struck filing keeps its follow-ups, and no correction or change of address touches it" {
  play(() => {
    (Cast { suit, bo, cam, .. }, kim) = (with_a_secret_filed(), enrolled("kim"))
    suit.clerk.send(Server.follow_ups.mark_posted(Seen.of(open_tasks(suit)[0])))
    expect strike(suit, 1) == 2
    suit.clerk.send(Server.follow_ups.excuse(Seen.of(open_tasks(suit)[0]), "Ruled."))
    expect not suit.clerk.send(Server.parties.must_explain_address(suit.id, bo))
    suit.set_address(bo, "7 Quay St")

    _ = suit.appoint(kim, cam.party_id, march_term(1))
    expect parties_on_desk(suit) == [(2, cam.party_id)]
    expect suit.titles_for(kim.client) == ["(withheld)", "Ruling"]
    expect suit.clerk.send(Server.docket.one(suit.id, 1)).follow_ups.map(it => it.step) == [:posted]
  })
}

test "a wrong address flags a notice's copy, and not that of the filing which it struck" {
  play(() => {
    Cast { suit, bo, .. } = with_a_secret_filed()
    _ = strike(suit, 1)
    suit.set_address(bo, "7 Quay St", :was_wrong)
    expect open_tasks(suit).map(it => (it.number, it.outstanding))
      == [(2, :flagged(:record_corrected))]
    expect suit.clerk.send(Server.docket.one(suit.id, 1)).follow_ups.is_empty()
  })
}

test "a strike that's refused enters, strikes and mails nothing" {
  play(() => {
    (suit, other) = (with_a_secret_filed().suit, new_suit("27-CV-2"))
    _ = other.add_party("Acme")
    wait(30s)  // Filing 1's mail goes out meanwhile.
    since = checkpoint()
    expect suit.clerk.send(
      suit.court_call(:order("Judge Amari"), :lawyers_only, strikes: 1)
    ) fails e and e.message.contains("for everyone")
    for number in [2, 0, -1] {
      expect strike(suit, number) fails e and e.message.contains("no filing {number}")
    }

    expect strike(other, 1) fails e and e.message.contains("no filing 1")
    striking = suit.court_call(:notice, strikes: 1)
    _ = Suit { ..suit, clerk: signed_in("admin") }.add_party("Acme")
    expect suit.clerk.send(striking) fails e and e.message.contains("service list has changed")
    expect marks(suit) == [none] and mail_counts(since, ["lee", "cam"]) == [0, 0]
  })
}

test "of two clerks who strike a filing at once just one does, and it stays struck" {
  play(() => {
    Cast { suit, lee, .. } = with_a_secret_filed()
    (clerks, striking) =
      ([copy suit.clerk, signed_in("admin")], suit.court_call(:notice, strikes: 1))
    simulate(only: [], () => {
      replies = tasks.map_index(2, i => clerks[i].post_call(striking))
      expect replies.count(it => it.status() == 200) == 1
      expect replies.count(it => it.contains("already been struck, by filing 2")) == 1
    })

    expect strike(suit, 2) == 3 and marks(suit) == [2, 3, none]
    expect suit.titles_for(lee.client) == ["(withheld)", "(withheld)", "Ruling"]
  })
}

test "a copy that's marked as posted while its filing is struck is either recorded first or refused" {
  play(() => {
    Cast { suit, bo, .. } = with_a_secret_filed()
    calls = [
      signed_in("admin").new_call(Server.follow_ups.mark_posted(Seen.of(open_tasks(suit)[0]))),
      suit.clerk.new_call(suit.court_call(:notice, strikes: 1)),
    ]

    first = each(0, 1)
    simulate(only: [], () => {
      replies = tasks.map_index(2, i => calls[(first + i) % 2].send())
      (posted, shown) = (replies[first], suit.clerk.send(Server.docket.one(suit.id, 1)))
      expect shown.struck_by == 2 and parties_on_desk(suit) == [(2, copy bo)]
      expect shown.follow_ups.size == if posted.status() == 200 { 1 } else { 0 }
      expect posted.status() == 200 or posted.contains("has been struck")
    })
  })
}

test "a notice and its strike are saved together, once, even if the server crashes" {
  play(() => {
    suit = with_a_secret_filed().suit
    (striking, same_call) =
      (suit.court_call(:notice, strikes: 1), suit.clerk.with_header("idempotency-key", "first"))
    _ = simulate(() => same_call.post_call(striking))
    expect marks(suit) is [none] | [some(2), none]
    expect same_call.send(striking) == 2 and marks(suit) == [2, none]
  })
}

test "an order strikes a lawyers-only paper in a closed case, and its flags leave the desk" {
  play(() => {
    Cast { suit, pat, lee, bo, .. } = on_march_10()
    _ = suit.clerk.send(suit.paper_call(pat.party_id, lee.id, march(8), :lawyers_only))
    suit.clerk.send(Server.cases.set_closed(suit.id, true))
    expect open_tasks(suit).size == 2
    expect suit.clerk.send(suit.court_call(:order("Judge Amari"), strikes: 1)) == 2
    expect parties_on_desk(suit) == [(2, bo)]
      and suit.titles_for(lee.client) == ["(withheld)", "Ruling"]
  })
}

// ## Through the page

test "a clerk strikes a filing from its page, after a warning, and it closes on a reader's screen"
    with test_tabs {
  play(() => {
    Cast { suit, cam, .. } = with_a_secret_filed()
    (tab, cams) = (suit.tab_for(suit.clerk), suit.tab_for(cam.client))
    cams.click("Secret")
    expect cams.is_visible("The text of Secret.") and not cams.is_visible("Strike this filing")
    tab.click("Secret")
    tab.click("Strike this filing")
    expect tab.value("Filing to strike, if any") == "1. Secret"
    expect tab.screen()
      .contains("Striking can't be undone, and can't recall a copy that's been read or posted.")
    tab.type("Kind", "Notice")
    fill_in_document(tab)
    tab.click("Enter and serve")
    tab.click("Strikes filing 1")
    expect tab.is_visible("Struck by filing 2") and tab.is_visible("The text of Secret.")
    expect not tab.is_visible("Strike this filing")

    wait(5s)
    expect cams.is_visible("Struck by filing 2") and cams.is_visible("This filing has been struck")
    expect not cams.screen().contains("Secret") and cams.count(css(".issued .service")) == 3
    for address in [Text("/cases/{suit.id}"), "/inbox"] {
      cams.visit(address)
      expect cams.texts(css(".filing-title")) == ["Ruling", "Title withheld"]
      expect cams.texts(css(".badge.danger")) == ["Struck by filing 2"]
      expect cams.is_visible("striking filing 1") and not cams.screen().contains("Secret")
    }
  })
}

test "a form whose filing another clerk has struck is refused, and isn't entered without it"
    with test_tabs {
  is_picked = each(false, true)
  play(() => {
    suit = with_a_secret_filed().suit
    tab = suit.clerk.open_tab(
      "/cases/{suit.id}/new-order{if is_picked { "" } else { "?strikes=1" }}"
    )
    if is_picked {
      tab.type("Filing to strike, if any", "secr")
      tab.click("1. Secret")
    }

    tab.type("Judge", "Judge Amari")
    fill_in_document(tab)
    _ = signed_in("admin").send(suit.court_call(:notice, strikes: 1))
    wait(5s)
    tab.click("Enter and serve")
    expect tab.has_text(css(".field-error"), "already been struck") and marks(suit) == [2, none]
  })
}
