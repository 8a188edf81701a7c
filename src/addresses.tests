// Scenes in which a clerk changes the address of a party who is served by post.
import calls { Edit, Seen }
import tasks
import test_tabs { BrowserTab, css }
import server/scenarios { wait }
import ./cases
import ./docket
import ./follow_ups { Task }
import ./main { play }
import ./model/service { Service }
import ./parties { AddressChange, PartyDetails }
import ./people { invited }
import ./scenes { Lawyer, Suit, copies_on_desk, desk_rows, history_of, lees_suit, open_tasks }

with scenarios

// Lee acts for Acme, and files. Bo has no account, and is served by post at 1 Quay St.
data Scene { suit: Suit, lee: Lawyer, acme: Text, bo: Text }

fn scene_with_no_copies() -> Scene {
  (suit, lee, acme) = lees_suit()
  bo = suit.add_party("Bo")
  suit.set_address(bo, "1 Quay St")
  Scene { suit, lee, acme, bo }
}

// Returns the copy that then waits for the post.
fn Scene.file(self) -> Seen<Task> {
  number = @suit.file(@lee.client, @acme)
  Seen.of(open_tasks(@suit).first_where(it => it.number == number) else panic("it isn't waiting"))
}

fn Scene.file_and_post(self) { @suit.clerk.send(Server.follow_ups.mark_posted(@file())) }

// Filing 1 is marked as posted, filing 2 waits, and filing 3 is excused.
fn scene_with_three_copies() -> Scene {
  scene = scene_with_no_copies()
  scene.file_and_post()
  _ = scene.file()
  scene.suit.clerk.send(Server.follow_ups.excuse(scene.file(), "Waived."))
  scene
}

test "an address that copies went to isn't changed or removed until the clerk says why" {
  address = each("7 Quay St", "")
  play(() => {
    Scene { suit, bo, .. } = scene_with_three_copies()
    (details, desk, history) = (suit.details_of(bo), open_tasks(suit), history_of(suit))
    expect suit.set_address(bo, address) fails e and e.kind is :invalid
    expect (suit.details_of(bo), open_tasks(suit), history_of(suit)) == (details, desk, history)
  })
}

const astray = Service.flagged(:record_corrected)

test "a wrong address flags each copy that was posted there or waits, even in a closed case" {
  is_closed = each(false, true)
  play(() => {
    Scene { suit, bo, .. } = scene_with_three_copies()
    waiting = Seen.of(open_tasks(suit)[0])
    suit.clerk.send(Server.cases.set_closed(suit.id, is_closed))
    suit.set_address(bo, "7 Quay St", :was_wrong)
    expect copies_on_desk(suit) == [(1, astray), (2, astray)]
    expect history_of(suit)[0]
      == "Changed Bo to Bo (Defendant), with no account and the address 7 Quay St. The address was wrong, so the copies for 1 Quay St were flagged."

    expect suit.clerk.send(Server.follow_ups.mark_posted(waiting)) fails e
      and e.code == "changed_elsewhere"
    for task in open_tasks(suit) {
      expect suit.clerk.send(Server.follow_ups.mark_posted(Seen.of(task))) fails e
        and e.message.contains("isn't one to post")
    }

    for number in 1..=3 {
      shown = suit.clerk.send(Server.docket.one(suit.id, number))
      expect shown.filing.service_list[1].service == :by_post("1 Quay St")
      expect shown.follow_ups.count(it => it.step == :served(astray)) == [1, 1, 0][number - 1]
    }

    suit.clerk.send(Server.follow_ups.serve(Seen.of(open_tasks(suit)[0])))
    expect copies_on_desk(suit) == [(1, :by_post("7 Quay St")), (2, astray)]
  })
}

test "a move flags nothing, and the desk offers the new address for a copy that waits" {
  play(() => {
    Scene { suit, bo, .. } = scene_with_three_copies()
    suit.set_address(bo, "7 Quay St", :moved)
    expect copies_on_desk(suit) == [(2, :by_post("1 Quay St"))]
    offered = desk_rows(suit.clerk)[0]
    expect offered.may_serve and offered.task.today == :by_post("7 Quay St")
    expect history_of(suit)[0].ends_with("the address 7 Quay St. They moved from 1 Quay St.")
  })
}

test "removing a wrong address leaves the copies that went to an earlier one" {
  play(() => {
    scene = scene_with_no_copies()
    scene.file_and_post()
    scene.suit.set_address(scene.bo, "7 Quay St", :moved)
    scene.file_and_post()
    scene.suit.set_address(scene.bo, "", :was_wrong)
    expect copies_on_desk(scene.suit) == [(2, astray)]
  })
}

test "nothing is asked or flagged for a new name, or for an address that no copy depends on" {
  why = each<AddressChange?>(none, :was_wrong)
  play(() => {
    scene = scene_with_no_copies()
    Scene { suit, acme, bo, .. } = scene
    suit.set_address(acme, "1 Quay St")
    scene.file_and_post()
    was = suit.details_of(bo)
    renaming = Edit.of(was, PartyDetails { ..was, name: "Bo Ng" })
    _ = suit.clerk.send(Server.parties.update(suit.id, bo, renaming, why))
    suit.set_address(acme, "2 Mill Rd", why)
    expect copies_on_desk(suit).is_empty() and not history_of(suit).any(it => it.contains("wrong"))
  })
}

test "a wrong address flags nobody else who is served there, and no later copy" {
  play(() => {
    scene = scene_with_no_copies()
    Scene { suit, bo, .. } = scene
    neighbor = suit.add_party("Neighbor")
    suit.set_address(neighbor, "1 Quay St")
    scene.file_and_post()
    suit.set_address(bo, "7 Quay St", :was_wrong)
    expect copies_on_desk(suit) == [(1, astray), (1, :by_post("1 Quay St"))]

    // It turns out to have been right after all. The flag stays until Bo is served again.
    suit.set_address(bo, "1 Quay St")
    suit.clerk.send(Server.follow_ups.serve(Seen.of(open_tasks(suit)[0])))
    suit.clerk.send(Server.cases.set_closed(suit.id, true))
    expect copies_on_desk(suit) == [(1, :by_post("1 Quay St")), (1, :by_post("1 Quay St"))]
  })
}

test "of two clerks who correct an address at once, one is refused and the other's answer holds" {
  play(() => {
    Scene { suit, bo, .. } = scene_with_three_copies()
    (clerks, was) = ([copy suit.clerk, invited("cy", :clerk).0], suit.details_of(bo))
    change = Edit.of(was, PartyDetails { ..was, address: "7 Quay St" })
    simulate(only: [], () => {
      replies = tasks.map_index(2, i => {
        clerks[i].post_call(Server.parties.update(suit.id, bo, change, AddressChange.all[i]))
      })

      expect replies.count(reply => reply.status() == 200) == 1
      if replies[Int(AddressChange.was_wrong)].status() == 200 {
        expect copies_on_desk(suit) == [(1, astray), (2, astray)]
      } else {
        expect copies_on_desk(suit) == [(2, :by_post("1 Quay St"))]
      }
    })
  })
}

// ## Through the page

fn start_editing(tab: BrowserTab, name: Str) {
  tab.click("Actions for {name}")
  tab.click("Edit name, account or address")
}

fn is_asked(tab: BrowserTab) -> Bool { tab.is_visible("They moved") }

fn has_answer(tab: BrowserTab) -> Bool {
  tab.is_checked("They moved") or tab.is_checked("The address was wrong")
}

test "the form asks why an address is changing, and saves nothing until it's told" with test_tabs {
  (address, is_wrong) = (each("7 Quay St", ""), each(false, true))
  play(() => {
    Scene { suit, bo, .. } = scene_with_three_copies()
    tab = suit.tab_for(suit.clerk, "parties")
    start_editing(tab, "Bo")
    tab.type("Postal address", address)
    expect tab.texts(css("legend"))
      == ["Copies were served by post at 1 Quay St. Why is it changing?"]
    expect not has_answer(tab)
    tab.click("Save")
    expect suit.details_of(bo).address == "1 Quay St" and is_asked(tab)

    tab.click(if is_wrong { "The address was wrong" } else { "They moved" })
    tab.click("Save")
    tab.click("History")
    expect tab.texts(css(".history p"))[0]
      .contains(if is_wrong { "The address was wrong" } else { "They moved" })
    tab.visit("/desk")
    flag = "No recipient: by the corrected record, the copy went to the wrong person or address"
    expected: List<Text> = if is_wrong { [flag, flag] } else { [] }
    expect tab.texts(css(".flags .service.danger")) == expected
  })
}

test "the form asks nothing for a new name, or of a party who is served through a lawyer"
    with test_tabs {
  play(() => {
    scene = scene_with_no_copies()
    Scene { suit, acme, bo, .. } = scene
    suit.set_address(acme, "2 Mill Rd")
    scene.file_and_post()
    tab = suit.tab_for(suit.clerk, "parties")
    for (name, field, text) in [("Bo", "Name", "Bo Ng"), ("Acme", "Postal address", "3 Mill Rd")] {
      start_editing(tab, name)
      tab.type(field, text)
      expect not is_asked(tab)
      tab.click("Save")
    }

    expect suit.details_of(bo).name == "Bo Ng" and suit.details_of(acme).address == "3 Mill Rd"
    expect copies_on_desk(suit).is_empty()
  })
}

test "the question comes with a copy that's served while the form is open" with test_tabs {
  play(() => {
    scene = scene_with_no_copies()
    tab = scene.suit.tab_for(scene.suit.clerk, "parties")
    start_editing(tab, "Bo")
    tab.type("Postal address", "7 Quay St")
    expect not is_asked(tab)
    scene.file_and_post()
    wait(1m)
    expect is_asked(tab)
  })
}

test "an answer isn't kept for another address, or for the next time" with test_tabs {
  play(() => {
    scene = scene_with_three_copies()
    tab = scene.suit.tab_for(scene.suit.clerk, "parties")
    start_editing(tab, "Bo")
    tab.type("Postal address", "7 Quay St")
    tab.click("The address was wrong")
    tab.click("Cancel")
    start_editing(tab, "Bo")
    tab.type("Postal address", "7 Quay St")
    expect not has_answer(tab)

    tab.click("The address was wrong")
    scene.suit.set_address(scene.bo, "9 Mill Rd", :moved)
    scene.file_and_post()
    wait(1m)
    expect tab.is_visible("Copies were served by post at 9 Mill Rd. Why is it changing?")
    expect not has_answer(tab)
  })
}
