import tasks
import server/scenarios { checkpoint, wait }
import ./clerk_filings { Cast, on_march_10 }
import ./docket
import ./main { play }
import ./model/party { march, march_term }
import ./scenes { Suit, enrolled, new_suit }
import ./service_mail { mail_counts }

with scenarios

// Lee has entered filing 1, for everyone.
fn with_a_motion_filed() -> Cast {
  cast = on_march_10()
  _ = cast.suit.file(cast.lee.client, cast.pat.party_id, title: "Motion to compel")
  cast
}

// Gives what each filing responds to.
fn targets(suit: Suit) -> List<Int?> {
  suit.clerk.send(Server.docket.list(suit.id)).map(row => {
    suit.clerk.send(Server.docket.one(suit.id, row.number)).filing.responds_to
  })
}

// ## Entering one

test "a filing of any kind is refused if it responds to a number that its case doesn't have" {
  play(() => {
    (Cast { suit, bo, cam, .. }, other) = (with_a_motion_filed(), new_suit("27-CV-2"))
    _ = other.add_party("Acme")
    for number in 1..=2 { expect other.clerk.send(other.court_call(:notice)) == number }
    wait(30s)  // Filing 1's mail goes out meanwhile.
    since = checkpoint()
    for responds_to in [0, 2, -1, Int.max_value()] {
      for (sender, call) in [
        (
          copy cam.client,
          suit.filing_call(cam.client, cam.party_id, :everyone, responds_to: responds_to),
        ),
        (copy suit.clerk, suit.paper_call(bo, none, march(8), responds_to: responds_to)),
        (copy suit.clerk, suit.court_call(:notice, responds_to: responds_to)),
        (copy suit.clerk, suit.court_call(:notice, strikes: 1, responds_to: responds_to)),
      ] {
        expect sender.send(call) fails e and e.message == "This case has no filing {responds_to}."
      }
    }

    expect suit.titles_for(cam.client) == ["Motion to compel"]
    expect mail_counts(since, ["lee", "cam"]) == [0, 0]
    expect suit.file(cam.client, cam.party_id, responds_to: 1) == 2 and targets(suit) == [none, 1]
  })
}

test "someone who may not file can't learn from a refusal which numbers a case has" {
  play(() => {
    Cast { suit, cam, .. } = with_a_motion_filed()
    max = enrolled("max")
    _ = suit.appoint(max, cam.party_id, march_term(20))
    for number in [1, 2] {
      expect suit.file(max.client, cam.party_id, responds_to: number) fails e
        and e.message == "You don't represent that party today."
    }
  })
}

test "responses that are sent at once are all entered, even while their filing is struck" {
  play(() => {
    Cast { suit, pat, lee, cam, .. } = with_a_motion_filed()
    calls = [
      cam.client.new_call(suit.filing_call(cam.client, cam.party_id, :everyone, responds_to: 1)),
      lee.client.new_call(suit.filing_call(lee.client, pat.party_id, :everyone, responds_to: 1)),
      suit.clerk.new_call(suit.court_call(:notice, strikes: 1, responds_to: 1)),
    ]

    simulate(only: [], () => {
      expect tasks.map_index(3, i => calls[i].send()).all(it => it.status() == 200)
    })

    expect targets(suit) == [none, 1, 1, 1]
  })
}
