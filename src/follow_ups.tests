import tasks
import test_tabs { css }
import server/scenarios { wait }
import ./cases
import ./docket
import ./main { play }
import ./roster
import ./model/party { march_term }
import ./counsel
import ./people { invited }
import ./scenes { Suit, contested_suit, desk_rows, enrolled, first_task, open_tasks }

with scenarios

test "a flagged party is served once they have a lawyer, and the list stays as issued" {
  play(() => {
    (suit, pat, lee, dee) = contested_suit()
    reading = Server.docket.one(suit.id, suit.file(lee.client, pat.party_id, :lawyers_only))
    issued = suit.clerk.send(reading).filing
    expect open_tasks(suit).map(it => it.party_id) == [copy dee.party_id]
    expect suit.clerk.send(Server.follow_ups.serve(first_task(suit))) fails e
      and e.message.contains("nobody new")
    expect suit.clerk.send(Server.follow_ups.mark_posted(first_task(suit))) fails e
      and e.message.contains("isn't one to post")

    _ = suit.appoint(enrolled("max"), dee.party_id)
    suit.clerk.send(Server.follow_ups.serve(first_task(suit)))
    expect open_tasks(suit).is_empty() and suit.clerk.send(reading).filing == issued
  })
}

test "a forged call can't serve a lawyers-only filing on a party" {
  play(() => {
    (suit, pat, lee, _) = contested_suit()
    _ = suit.file(lee.client, pat.party_id, :lawyers_only)
    forged = Seen.of(Task { ..open_tasks(suit)[0], today: :by_post("1 Quay St") })
    expect suit.clerk.send(Server.follow_ups.serve(forged)) fails e
      and e.code == "changed_elsewhere"
  })
}

test "a flag outlasts the case, and only a neutral clerk sees or clears it" {
  play(() => {
    (suit, pat, lee, dee) = contested_suit()
    _ = suit.file(lee.client, pat.party_id, :lawyers_only)
    suit.clerk.send(Server.cases.set_closed(suit.id, true))
    suit.clerk.send(Server.people.set_role(dee.account_id, :clerk))
    excusing = Server.follow_ups.excuse(first_task(suit), "No need.")
    expect lee.client.send(excusing) fails e and e.kind is :forbidden
    expect lee.client.send(Server.follow_ups.waiting(:flags, "", 1)) fails e
      and e.kind is :forbidden
    expect dee.client.send(excusing) fails e and e.message.contains("names you")
    expect desk_rows(dee.client).is_empty()
  })
}

test "of two clerks who clear a flag at once, just one does" {
  play(() => {
    (suit, pat, lee, _) = contested_suit()
    _ = suit.file(lee.client, pat.party_id, :lawyers_only)
    clerks = [copy suit.clerk, invited("cy", :clerk).0]
    excusing = Server.follow_ups.excuse(first_task(suit), "The judge has ruled.")
    simulate(only: [], () => {
      replies = tasks.map_index(2, i => clerks[i].post_call(excusing))
      expect replies.count(reply => reply.status() == 200) == 1
      expect replies.count(reply => reply.contains("already dealt with")) == 1
    })
  })
}

// ## Corrections to the record

fn corrected_filings(suit: Suit) -> List<Int> {
  open_tasks(suit).filter(it => it.outstanding == :flagged(:record_corrected)).map(it => it.number)
}

test "a stop date in the past flags the filings that were served on that lawyer since" {
  play(() => {
    (suit, pat, lee, dee) = contested_suit()
    appearance = suit.appoint(enrolled("max"), dee.party_id)
    for _ in 1..=3 {
      _ = suit.file(lee.client, pat.party_id)
      wait(24h)
    }

    suit.set_term(appearance, march_term(1, 2))
    expect corrected_filings(suit) == [2, 3]
    suit.clerk.send(Server.follow_ups.serve(Seen.of(open_tasks(suit)[1])))
    suit.clerk.send(Server.counsel.strike(appearance, Seen.of(march_term(1, 2))))
    expect corrected_filings(suit) == [1, 2]
  })
}

test "a party is flagged when their only copy went to a lawyer on their first day off" {
  play(() => {
    ((suit, pat, lee, dee), max) = (contested_suit(), enrolled("max"))
    appearance = suit.appoint(max, dee.party_id)
    wait(24h)
    _ = suit.file(lee.client, pat.party_id, :lawyers_only)
    wait(each(1m, 120h))
    suit.set_term(appearance, march_term(1, 2))
    expect suit.titles_for(max.client) == ["(withheld)"]
    expect corrected_filings(suit) == [1]
  })
}

test "a party isn't flagged if their other lawyer was served too" {
  play(() => {
    (suit, pat, _, dee) = contested_suit()
    appearance = suit.appoint(enrolled("max"), pat.party_id)
    _ = suit.file(dee.client, dee.party_id)
    suit.clerk.send(Server.counsel.strike(appearance, Seen.of(march_term(1))))
    expect open_tasks(suit).is_empty()
  })
}

test "a start date in the past flags the filings that the lawyer missed" {
  play(() => {
    (suit, pat, lee, dee) = contested_suit()
    _ = suit.file(lee.client, pat.party_id)
    wait(24h)
    _ = suit.file(lee.client, pat.party_id)
    _ = suit.appoint(enrolled("max"), dee.party_id, march_term(1))
    expect corrected_filings(suit) == [2]
  })
}

test "a correction flags a copy that was posted, and doesn't flag it again once it's excused" {
  play(() => {
    (suit, pat, lee, _) = contested_suit()
    acme = suit.add_party("Acme")
    suit.set_address(acme, "1 Quay St")
    wait(24h)
    _ = suit.file(lee.client, pat.party_id)
    expect suit.clerk.send(Server.follow_ups.serve(first_task(suit))) fails e
      and e.message.contains("nobody new")
    suit.clerk.send(Server.follow_ups.mark_posted(first_task(suit)))
    _ = suit.appoint(enrolled("max"), acme, march_term(1))
    expect corrected_filings(suit) == [1]

    suit.clerk.send(Server.follow_ups.excuse(first_task(suit), "Max has a copy."))
    suit.set_address(acme, "2 Quay St")
    expect open_tasks(suit).is_empty()
  })
}

test "a correction doesn't flag a copy that was excused in place of being posted" {
  play(() => {
    (suit, pat, lee, _) = contested_suit()
    acme = suit.add_party("Acme")
    suit.set_address(acme, "1 Quay St")
    wait(24h)
    _ = suit.file(lee.client, pat.party_id)
    suit.clerk.send(Server.follow_ups.excuse(first_task(suit), "They've waived service."))
    _ = suit.appoint(enrolled("max"), acme, march_term(1))
    expect open_tasks(suit).is_empty()
  })
}

test "unlinking the wrong account flags the filings that were served on it" {
  play(() => {
    (suit, pat, lee, dee) = contested_suit()
    _ = suit.file(lee.client, pat.party_id)
    suit.set_account(dee.party_id, none)
    expect corrected_filings(suit) == [1]
  })
}

test "a correction is saved with all of its flags or not at all, even if the server crashes" {
  play(() => {
    (suit, pat, lee, dee) = contested_suit()
    appearance = suit.appoint(enrolled("max"), dee.party_id)
    for _ in 1..=3 { _ = suit.file(lee.client, pat.party_id) }
    striking = Server.counsel.strike(appearance, Seen.of(march_term(1)))
    _ = simulate(() => suit.clerk.post_call(striking))
    is_saved = suit.clerk.send(Server.roster.list(suit.id))[1].lawyers.is_empty()
    expect corrected_filings(suit) == if is_saved { List.filled_by(3, i => i + 1) } else { [] }
  })
}

// Ann is flagged before Dee, though she comes after her on the list.
test "flags keep their place below the list, whichever is settled first" {
  settled = each(0, 1)
  play(() => {
    (suit, _, _, dee) = contested_suit()
    (ann, acme) = (suit.add_litigant("ann"), suit.add_party("Acme"))
    _ = suit.file(dee.client, dee.party_id)
    suit.clerk.send(Server.follow_ups.excuse(first_task(suit), "First."))
    suit.set_account(ann.party_id, none)
    suit.set_account(dee.party_id, none)
    flag = Step.served(:flagged(:record_corrected))
    expected: List<(Text, Step)> = [
      (acme, :excused("First.")),
      (ann.party_id, flag),
      (dee.party_id, flag),
    ]
    shown = suit.clerk.send(Server.docket.one(suit.id, 1)).follow_ups
    expect shown.map(it => (it.party_id, it.step)) == expected

    tasks_before = open_tasks(suit)
    wait(1h)
    suit.clerk.send(Server.follow_ups.excuse(Seen.of(tasks_before[settled]), "Last."))
    later = suit.clerk.send(Server.docket.one(suit.id, 1)).follow_ups
    expect later.size == 4 and later[..3] == shown and later[3].step == :excused("Last.")
    expect open_tasks(suit) == [copy tasks_before[1 - settled]]
  })
}

// ## Through the page

test "a clerk works through the desk, and each step shows below the list" with test_tabs {
  play(() => {
    (suit, pat, lee, _) = contested_suit()
    acme = suit.add_party("Acme")
    _ = suit.file(lee.client, pat.party_id, title: "Complaint")
    _ = suit.file(lee.client, pat.party_id, :lawyers_only, "Offer")
    suit.set_address(acme, "1 Quay St")
    tab = suit.clerk.open_tab("/desk")
    expect tab.texts(css(".stats dd"))[..2] == ["3", "0"]
    expect tab.texts(css(".flags b")) == ["Acme", "dee", "Acme"]
    expect tab.texts(css(".flags p a")) == ["Complaint", "Offer", "Offer"]
    expect not tab.is_visible("Serve filing 2 for Acme")

    tab.click("Serve filing 1 for Acme")
    expect tab.texts(css(".stats dd"))[..2] == ["2", "1"]
    expect tab.texts(css(".post .service")) == ["By post to 1 Quay St"]
    tab.click("Mark as posted: filing 1 for Acme")
    tab.click("Excuse filing 2 for dee")
    tab.type("Reason", "By order of March 1.")
    tab.click("Excuse service")
    expect tab.texts(css(".flags b")) == ["Acme"] and tab.is_visible("There's nothing to post.")

    tab.click("Offer")
    expect tab.texts(css(".since b")) == ["dee"]
    expect tab.texts(css(".since p")) == ["Service was excused: By order of March 1."]
    tab.visit("/cases/{suit.id}/filings/1")
    expect tab.texts(css(".issued .service"))[2]
      == "No recipient: no lawyer, working account or address"
    expect tab.texts(css(".since p")) == ["By post to 1 Quay St", "The copy was posted."]
  })
}

test "the desk warns against posting to an address that has been taken off the record"
    with test_tabs {
  play(() => {
    (suit, pat, lee, _) = contested_suit()
    acme = suit.add_party("Acme")
    suit.set_address(acme, "1 Wrong St")
    _ = suit.file(lee.client, pat.party_id)
    suit.set_address(acme, "", :moved)
    tab = suit.clerk.open_tab("/desk")
    expect tab.texts(css(".post .service"))
      == ["By post to 1 Wrong St", "No recipient: no lawyer, working account or address"]
    expect tab.texts(css(".post a.button")) == ["Find a recipient"]
  })
}

// Whatever the record comes to say, a copy that waits for the post shows it too.
test "a copy to post shows how its party's card says to serve them, if that has changed"
    with test_tabs {
  set_time_limit(5m)
  address = each("1 Quay St", "2 Quay St", "")
  (has_account, has_lawyer, is_disabled) = (each(false, true), each(false, true), each(false, true))
  play(() => {
    ((suit, pat, lee, _), max, (_, ann)) = (contested_suit(), enrolled("max"), invited("ann"))
    acme = suit.add_party("Acme")
    suit.set_address(acme, "1 Quay St")
    _ = suit.file(lee.client, pat.party_id)

    suit.set_address(acme, address, :moved)
    if has_account { suit.set_account(acme, ann) }
    if has_lawyer { _ = suit.appoint(max, acme) }
    for id in [max.id, ann] { suit.clerk.send(Server.people.set_disabled(id, is_disabled)) }

    tab = suit.tab_for(suit.clerk, "parties")
    (listed, today) = ("By post to 1 Quay St", tab.texts(css(".party .service"))[2])
    tab.visit("/desk")
    expected: List<Text> = if today == listed { [listed] } else { [listed, today] }
    expect tab.texts(css(".post .service")) == expected
  })
}
