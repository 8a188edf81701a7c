import calls { Seen }
import test_tabs { css }
import server/scenarios { wait }
import ./counsel
import ./follow_ups
import ./main { play }
import ./model/party { march_term }
import ./scenes { contested_suit, enrolled, open_tasks }

with scenarios

test "a lawyer gets their client's copies, which are new until they're opened" with test_tabs {
  play(() => {
    (suit, pat, lee, dee) = contested_suit()
    _ = suit.file(lee.client, pat.party_id, title: "Complaint")
    _ = suit.file(dee.client, dee.party_id, title: "Answer")
    _ = suit.file(dee.client, dee.party_id, title: "Counterclaim")
    expect pat.client.open_tab("/inbox").has_text(css(".empty"), "Nothing has been served on you.")

    tab = lee.client.open_tab("/inbox")
    expect tab.texts(css(".filing-title")) == ["Counterclaim", "Answer"]
    expect tab.texts(css("nav .count")) == ["2"]
    tab.click("Answer")
    expect tab.texts(css("nav .count")) == ["1"]
    expect lee.client.send(Server.inbox.list()).map(it => it.is_new) == [true, false]
  })
}

test "a late copy is dated when it's served, closes when its lawyer leaves, and goes if they're struck"
    with test_tabs {
  play(() => {
    ((suit, pat, lee, dee), max) = (contested_suit(), enrolled("max"))
    _ = suit.file(lee.client, pat.party_id, :lawyers_only, "Offer")
    wait(24h)
    appearance = suit.appoint(max, dee.party_id, march_term(2))
    suit.clerk.send(Server.follow_ups.serve(Seen.of(open_tasks(suit)[0])))
    tab = max.client.open_tab("/inbox")
    expect tab.texts(css(".filing-title")) == ["Offer"] and tab.is_visible("Mar 2, 2027")

    suit.set_term(appearance, march_term(2, 2))
    tab.reload()
    expect tab.texts(css(".filing-title")) == ["Title withheld"] and not tab.is_visible("New")
    suit.clerk.send(Server.counsel.strike(appearance, Seen.of(march_term(2, 2))))
    expect max.client.send(Server.inbox.list()).is_empty()
  })
}
