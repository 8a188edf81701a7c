// A correction's flag is saved apart from its filing at first. Nobody should be able to tell.
import calls { Seen }
import server/scenarios { TestClient, kill, start }
import ./docket
import ./follow_ups
import ./inbox
import ./main { play }
import ./model/entry { Step }
import ./model/party { march_term }
import ./model/service { Recipient, Service }
import ./parties
import ./scenes {
  Motion, Suit, after_lees_motion, copies_on_desk, desk_rows, first_task, parties_on_desk,
}

with scenarios

const corrected = Service.flagged(:record_corrected)
const from_today = march_term(1, 10)

// Gives the party's id, the step and the clerk of each follow-up of filing 1.
fn below_the_list(suit: Suit, reader: TestClient) -> List<(Text, Step, Text)> {
  reader.send(Server.docket.one(suit.id, 1)).follow_ups.map(it => (it.party_id, it.step, it.clerk))
}

test "a flag stays when its correction is undone, and serving again gives no second copy" {
  play(() => {
    Motion { suit, bo, cam, max, maxs_entry, .. } = after_lees_motion()
    max.client.send(Server.inbox.mark_opened(suit.id, 1))
    for term in [from_today, march_term(1)] {
      suit.set_term(maxs_entry, term)
      expect parties_on_desk(suit) == [(1, copy bo), (1, copy cam.party_id)]
    }

    through_max = Service.through_counsel([Recipient { account_id: max.id, name: "max" }])
    offered = desk_rows(suit.clerk)[1]
    expect offered.task.outstanding == corrected
    expect offered.may_serve and offered.task.today == through_max
    suit.clerk.send(Server.follow_ups.serve(Seen.of(offered.task)))
    expect below_the_list(suit, suit.clerk) == [
      (copy cam.party_id, :served(corrected), "nell"),
      (copy cam.party_id, :served(through_max), "nell"),
    ]

    expect max.client.send(Server.inbox.list()).map(it => (it.number, it.is_new)) == [(1, false)]
  })
}

test "striking a filing takes its flag off the desk, and leaves it below the list" {
  play(() => {
    Motion { suit, bo, cam, maxs_entry, .. } = after_lees_motion()
    suit.set_term(maxs_entry, from_today)
    _ = suit.clerk.send(suit.court_call(:notice, strikes: 1))
    expect parties_on_desk(suit) == [(2, bo)]
    flag: (Text, Step, Text) = (cam.party_id, :served(corrected), "nell")
    expect below_the_list(suit, suit.clerk) == [flag]
    kill()
    start([])
    expect below_the_list(suit, cam.client) == [flag]
  })
}

test "a flag keeps its clerk and its place on the desk when another party's copy is posted" {
  play(() => {
    Motion { suit, bo, cam, maxs_entry, rog, .. } = after_lees_motion()
    suit.set_term(maxs_entry, from_today)
    rog.send(Server.follow_ups.mark_posted(first_task(suit)))
    expect below_the_list(suit, rog)
      == [(copy cam.party_id, :served(corrected), "nell"), (bo, :posted, "rog")]
    expect parties_on_desk(suit) == [(1, cam.party_id)] and copies_on_desk(suit) == [(1, corrected)]
  })
}

test "a copy that's flagged no longer depends on its address, even if that comes back" {
  play(() => {
    Motion { suit, bo, .. } = after_lees_motion()
    suit.set_address(bo, "7 Mill Rd", :was_wrong)
    for address in ["1 Quay St", "9 Dock Rd"] {
      expect not suit.clerk.send(Server.parties.must_explain_address(suit.id, bo))
      suit.set_address(bo, address)
    }

    expect below_the_list(suit, suit.clerk) == [(bo, :served(corrected), "nell")]
    expect copies_on_desk(suit) == [(1, corrected)]
    offered = desk_rows(suit.clerk)[0]
    expect offered.may_serve and offered.task.today == :by_post("9 Dock Rd")
  })
}
