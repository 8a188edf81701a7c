import calls { Seen }
import server/scenarios { Checkpoint, checkpoint, last_as_reply, set_peer, wait }
import ./counsel
import ./docket
import ./follow_ups
import ./main { play }
import ./model/party { march_term }
import ./scenes { contested_suit, enrolled, mail_counts, open_tasks }

with scenarios

test "everyone on the list but the filer is mailed a link, and nothing of what was filed" {
  play(() => {
    (suit, pat, lee, _) = contested_suit()
    since = checkpoint()
    _ = suit.file(lee.client, pat.party_id, title: "Offer")
    expect mail_counts(since, ["pat", "lee", "dee"]) == [0, 0, 1]
    body = copy last_as_reply(since.outgoing_calls("MAIL dee@example.com")).body
    expect body.contains("https://app.example/cases/{suit.id}/filings/1")
      and not body.contains("Offer")
  })
}

test "a lawyer who is served late is mailed then, and their client never is" {
  play(() => {
    ((suit, pat, lee, dee), max) = (contested_suit(), enrolled("max"))
    since = checkpoint()
    _ = suit.file(lee.client, pat.party_id, :lawyers_only)
    _ = suit.appoint(max, dee.party_id)
    expect mail_counts(since, ["dee", "max"]) == [0, 0]
    suit.clerk.send(Server.follow_ups.serve(Seen.of(open_tasks(suit)[0])))
    expect mail_counts(since, ["dee", "max"]) == [0, 1]
  })
}

test "a filer isn't mailed their own filing when it's served late on a new client of theirs" {
  play(() => {
    (suit, pat, lee, _) = contested_suit()
    acme = suit.add_party("Acme")
    _ = suit.file(lee.client, pat.party_id)
    _ = suit.appoint(lee, acme)
    since = checkpoint()
    suit.clerk.send(Server.follow_ups.serve(Seen.of(open_tasks(suit)[0])))
    expect mail_counts(since, ["lee"]) == [0]
  })
}

test "mail that was held up goes only to those whom the case still names" {
  play(() => {
    ((suit, pat, lee, dee), max, sam) = (contested_suit(), enrolled("max"), enrolled("sam"))
    (mistake, leaving) = (suit.appoint(max, pat.party_id), suit.appoint(sam, pat.party_id))
    set_peer("smtp", :down)
    _ = suit.file(lee.client, pat.party_id)
    suit.clerk.send(Server.counsel.strike(mistake, Seen.of(march_term(1))))
    suit.set_term(leaving, march_term(1, 1))
    suit.set_account(dee.party_id, none)

    since = checkpoint()
    set_peer("smtp", :ok)
    wait(15m)
    expect since.places_reached("Pat v. Dee") == [:mail("sam@example.com")]
  })
}

test "a lawyers-only filing's words reach no mail or log, when it's filed, read or served late" {
  play(() => {
    ((suit, pat, lee, dee), max) = (contested_suit(), enrolled("max"))
    _ = suit.appoint(max, pat.party_id)
    since = checkpoint()
    number = suit.file(lee.client, pat.party_id, :lawyers_only, "Ultimatum")
    expect max.client.send(Server.docket.one(suit.id, number)).document is not none
    _ = suit.appoint(enrolled("sam"), dee.party_id)
    suit.clerk.send(Server.follow_ups.serve(Seen.of(open_tasks(suit)[0])))
    expect mail_counts(since, ["pat", "dee", "max"]) == [0, 0, 1]

    // The search does find the case's title, which the mail is meant to give.
    expect since.places_reached("Pat v. Dee")
      == [:mail("max@example.com"), :mail("sam@example.com")]
    expect since.places_reached("Ultimatum").is_empty()
  })
}
