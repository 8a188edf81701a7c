import calls { Seen }
import server/scenarios { Checkpoint, checkpoint, last_as_reply, wait }
import ./follow_ups { open_tasks }
import ./main { play }
import ./scenes { contested_suit, enrolled }

with scenarios

fn mail_counts(since: Checkpoint, names: [Str]) -> List<Int> {
  wait(30s)
  names.map(name => Int(since.outgoing_calls("MAIL {name}@example.com").size))
}

test "everyone on the list but the filer is mailed a link, and nothing of what was filed" {
  play(() => {
    (suit, pat, lee, _) = contested_suit()
    since = checkpoint()
    _ = suit.file(lee.client, pat.party_id, title: "Offer")
    expect mail_counts(since, ["pat", "lee", "dee"]) == [0, 0, 1]
    body = copy last_as_reply(since.outgoing_calls("MAIL dee@example.com")).body
    expect body.contains("https://app.example/cases/{suit.id}/filings/1")
      and not body.contains("Offer")
  })
}

test "a lawyer who is served late is mailed then, and their client never is" {
  play(() => {
    ((suit, pat, lee, dee), max) = (contested_suit(), enrolled("max"))
    since = checkpoint()
    _ = suit.file(lee.client, pat.party_id, :lawyers_only)
    _ = suit.appoint(max, dee.party_id)
    expect mail_counts(since, ["dee", "max"]) == [0, 0]
    suit.clerk.send(Server.follow_ups.serve(Seen.of(open_tasks(suit)[0])))
    expect mail_counts(since, ["dee", "max"]) == [0, 1]
  })
}
