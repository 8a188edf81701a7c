import tasks
import server/scenarios
import ./cases
import ./docket
import ./main { play }
import ./people { invited }
import ./scenes { Suit, contested_suit, enrolled }

with scenarios

pub fn open_tasks(suit: Suit) -> List<Task> {
  suit.clerk.send(Server.follow_ups.waiting()).map(it => it.task)
}

fn first_task(suit: Suit) -> Seen<Task> { Seen.of(open_tasks(suit)[0]) }

test "a flagged party is served once they have a lawyer, and the list stays as issued" {
  play(() => {
    (suit, pat, lee, dee) = contested_suit()
    reading = Server.docket.one(suit.id, suit.file(lee.client, pat.party_id, :lawyers_only))
    issued = suit.clerk.send(reading).filing
    expect open_tasks(suit).map(it => it.party_id) == [copy dee.party_id]
    expect suit.clerk.send(Server.follow_ups.serve(first_task(suit))) fails e
      and e.message.contains("nobody new")
    expect suit.clerk.send(Server.follow_ups.mark_posted(first_task(suit))) fails e
      and e.message.contains("isn't one to post")

    _ = suit.appoint(enrolled("max"), dee.party_id)
    suit.clerk.send(Server.follow_ups.serve(first_task(suit)))
    expect open_tasks(suit).is_empty() and suit.clerk.send(reading).filing == issued
  })
}

test "a forged call can't serve a lawyers-only filing on a party" {
  play(() => {
    (suit, pat, lee, _) = contested_suit()
    _ = suit.file(lee.client, pat.party_id, :lawyers_only)
    forged = Seen.of(Task { ..open_tasks(suit)[0], today: :by_post("1 Quay St") })
    expect suit.clerk.send(Server.follow_ups.serve(forged)) fails e
      and e.code == "changed_elsewhere"
  })
}

test "a flag outlasts the case, and only a neutral clerk sees or clears it" {
  play(() => {
    (suit, pat, lee, dee) = contested_suit()
    _ = suit.file(lee.client, pat.party_id, :lawyers_only)
    suit.clerk.send(Server.cases.set_closed(suit.id, true))
    suit.clerk.send(Server.people.set_role(dee.account_id, :clerk))
    excusing = Server.follow_ups.excuse(first_task(suit), "No need.")
    expect lee.client.send(excusing) fails e and e.kind is :forbidden
    expect lee.client.send(Server.follow_ups.waiting()) fails e and e.kind is :forbidden
    expect dee.client.send(excusing) fails e and e.message.contains("names you")
    expect dee.client.send(Server.follow_ups.waiting()).is_empty()
  })
}

test "of two clerks who clear a flag at once, just one does" {
  play(() => {
    (suit, pat, lee, _) = contested_suit()
    _ = suit.file(lee.client, pat.party_id, :lawyers_only)
    clerks = [copy suit.clerk, invited("cy", :clerk).0]
    excusing = Server.follow_ups.excuse(first_task(suit), "The judge has ruled.")
    simulate(only: [], () => {
      replies = tasks.map_index(2, i => clerks[i].post_call(excusing))
      expect replies.count(reply => reply.status() == 200) == 1
      expect replies.count(reply => reply.contains("already dealt with")) == 1
    })
  })
}
