import test_tabs { css }
import server/scenarios { TestClient, anonymous, checkpoint, wait }
import ./account { mailed_code, signed_in }
import ./main { play }
import ./people
import ./reset
import ./roles { Role }
import ./roster
import ./scenes { Suit, contested_suit, new_suit }
import ./cases

// Returns someone whom the chief has invited, and their account's id.
pub fn invited(name: Str, role: Role = :member) -> (TestClient, Text) {
  (chief, since) = (signed_in("admin"), checkpoint())
  chief.send(Server.people.invite(name, "{name}@example.com", role))
  anonymous().send(Server.reset.set_password(mailed_code(name, since), "a-password"))
  (signed_in(name), id_of(chief, name))
}

pub fn id_of(clerk: TestClient, name: Str) -> Text {
  everyone = clerk.send(Server.people.list())
  copy (everyone.first_where(it => it.email == "{name}@example.com") else panic("not listed")).id
}

test "the chief invites someone as a clerk, demotes them, and disables them"
    with scenarios, test_tabs {
  play(() => {
    (office, since) = (signed_in("admin").open_tab("/account"), checkpoint())
    office.click("People")
    office.click("Invite someone")
    office.type("Their name", "ann")
    office.type("Their email", "ann@example.com")
    office.type("Their role", "Clerk")
    office.click("Invite")
    anonymous().send(Server.reset.set_password(mailed_code("ann", since), "a-password"))

    ann = signed_in("ann")
    expect ann.send(Server.people.list()).size == 2
    office.click("Actions for ann@example.com")
    office.click("Make member")
    expect ann.send(Server.people.list()) fails e and e.kind is :forbidden
    office.click("Actions for ann@example.com")
    office.click("Disable")
    expect ann.send(Server.people.list()) fails e and e.kind is :signed_out
  })
}

test "a clerk can't give a role, or change another clerk or a chief" with scenarios {
  play(() => {
    ((ann, _), _) = (invited("ann", :clerk), invited("bo", :clerk))
    inviting = Server.people.invite("cy", "cy@example.com", :clerk)
    expect ann.send(inviting) fails e and e.kind is :forbidden
    for person in ann.send(Server.people.list()) {
      expect ann.send(Server.people.set_disabled(person.id, true)) fails e and e.kind is :forbidden
    }
  })
}

test "a chief can disable another, even the first, but not themselves" with scenarios {
  play(() => {
    ((ann, ann_id), first) = (invited("ann", :chief_clerk), signed_in("admin"))
    ann.send(Server.people.set_disabled(id_of(ann, "admin"), true))
    expect first.send(Server.people.list()) fails e and e.kind is :signed_out
    expect ann.send(Server.people.set_disabled(ann_id, true)) fails e and e.kind is :forbidden
  })
}

test "a clerk puts someone on the roll, which they can't do themselves" with scenarios, test_tabs {
  play(() => {
    (lee, id) = invited("lee")
    change = Edit.of(Profile { name: "lee" }, Profile { name: "lee", bar_number: "1" })
    expect lee.send(Server.people.update(id, change)) fails e and e.kind is :forbidden

    tab = signed_in("admin").open_tab("/people")
    tab.click("Actions for lee@example.com")
    tab.click("Edit name and bar number")
    tab.type("Bar number", "48213")
    tab.click("Save")
    expect tab.has_text(css("tbody"), "Bar no. 48213")
  })
}

test "a clerk who is a party can't disable or rename anyone in their case" with scenarios {
  play(() => {
    (suit, _, lee, dee) = contested_suit()
    suit.clerk.send(Server.people.set_role(dee.account_id, :clerk))
    was = Profile { name: "lee", bar_number: "1" }
    renaming = Server.people.update(lee.id, Edit.of(was, Profile { ..was, name: "Liar" }))
    expect dee.client.send(renaming) fails e and e.message.contains("another clerk")
    expect dee.client.send(Server.people.set_disabled(lee.id, true)) fails e
      and e.message.contains("another clerk")
    dee.client.send(Server.people.set_disabled(invited("ann").1, true))
  })
}

test "a chief clerk who is a party can't change the role of anyone in their case" with scenarios {
  play(() => {
    (suit, _, lee, dee) = contested_suit()
    suit.clerk.send(Server.people.set_role(dee.account_id, :chief_clerk))

    // Until then, she makes no clerk at all.
    suit.clerk.send(Server.cases.set_closed(suit.id, true))
    expect dee.client.send(Server.people.set_role(lee.id, :clerk)) fails e
      and e.message.contains("another clerk")
    dee.client.send(Server.people.set_role(invited("ann").1, :clerk))
  })
}

// ## Who can be served

fn is_served_by_account(suit: Suit) -> Bool {
  suit.clerk.send(Server.roster.list(suit.id))[0].service is some(:in_person(_))
}

fn really_signs_in(name: Str) -> Bool {
  anonymous().post_call(Server.account.sign_in("{name}@example.com", "a-password")).status() == 200
}

type AccountStep = invite_again | use_link | forget_password | disable | enable

// Any step may be refused, but none may leave the person's row behind their account.
test "a party is served through their account just when they can sign in" with scenarios {
  set_time_limit(5m)
  steps = [AccountStep.all[each(0..5)], AccountStep.all[each(0..5)], AccountStep.all[each(0..5)]]
  play(() => {
    (suit, since) = (new_suit(), checkpoint())
    inviting = Server.people.invite("ivy", "ivy@example.com", :member)
    suit.clerk.send(inviting)
    id = id_of(suit.clerk, "ivy")
    _ = suit.add_party("Ivy", id)
    for step in steps {
      wait(11m)  // Links are mailed at most this often.
      reply = match step {
        :invite_again => suit.clerk.post_call(inviting)
        :use_link =>
          anonymous().post_call(Server.reset.set_password(mailed_code("ivy", since), "a-password"))
        :forget_password => anonymous().post_call(Server.reset.send_link("ivy@example.com"))
        :disable | :enable => suit.clerk.post_call(Server.people.set_disabled(id, step is :disable))
      }

      expect reply.status() < 500
      expect is_served_by_account(suit) == really_signs_in("ivy")
    }
  })
}
