// Scenes in which a clerk changes the address of a party who is served by post.
import calls { Seen }
import server/scenarios
import ./cases
import ./follow_ups { open_tasks }
import ./main { play }
import ./scenes { Lawyer, Suit, enrolled, new_suit }

with scenarios

// Lee acts for Acme, and files. Bo has no account, and is served by post at 1 Quay St.
data Scene { suit: Suit, lee: Lawyer, acme: Text, bo: Text }

fn new_scene() -> Scene {
  (suit, lee) = (new_suit(), enrolled("lee"))
  (acme, bo) = (suit.add_party("Acme"), suit.add_party("Bo"))
  _ = suit.appoint(lee, acme)
  suit.set_address(bo, "1 Quay St")
  Scene { suit, lee, acme, bo }
}

// Returns the copy that then waits for the post.
fn Scene.file(self) -> Seen<follow_ups.Task> {
  number = @suit.file(@lee.client, @acme)
  Seen.of(open_tasks(@suit).first_where(it => it.number == number) else panic("it isn't waiting"))
}

fn Scene.file_and_post(self) { @suit.clerk.send(Server.follow_ups.mark_posted(@file())) }

// Filing 1 is marked as posted, filing 2 waits, and filing 3 is excused.
fn scene_with_three_copies() -> Scene {
  scene = new_scene()
  scene.file_and_post()
  _ = scene.file()
  scene.suit.clerk.send(Server.follow_ups.excuse(scene.file(), "Waived."))
  scene
}

fn history_of(suit: Suit) -> List<Text> {
  suit.clerk.send(Server.cases.history(suit.id)).map(it => it.summary)
}

test "an address that copies went to isn't changed or removed until the clerk says why" {
  address = each("7 Quay St", "")
  play(() => {
    Scene { suit, bo, .. } = scene_with_three_copies()
    (details, desk, history) = (suit.details_of(bo), open_tasks(suit), history_of(suit))
    expect suit.set_address(bo, address) fails e and e.kind is :invalid
    expect (suit.details_of(bo), open_tasks(suit), history_of(suit)) == (details, desk, history)
  })
}
