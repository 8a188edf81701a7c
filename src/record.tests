import calls { Edit }
import server/scenarios
import ./cases
import ./main { play }
import ./parties
import ./scenes { Motion, after_lees_motion, history_of }

test "a save that changes nothing isn't refused, and adds nothing to the history" with scenarios {
  play(() => {
    Motion { suit, bo, .. } = after_lees_motion()
    (history, was) = (history_of(suit), suit.details_of(bo))
    expect suit.clerk.send(Server.parties.update(suit.id, bo, Edit.of(was, was), none)) == was
    suit.clerk.send(Server.cases.set_closed(suit.id, false))
    expect history_of(suit) == history
  })
}
