import server/store
import ./party { march, march_term, party_with }
import ./person { Person }

fn sample_people() -> People {
  var people: People = store.Table()
  for id in ["pat", "lee", "max"] { people.put(id, Person(id)) }
  people.put("ivy", Person { ..Person("ivy"), is_invited: true })
  people.put("dis", Person { ..Person("dis"), is_disabled: true })
  people
}

fn served(client: Party, audience: Audience = :everyone, day: Int = 1) -> Service {
  service_for(client, audience, march(day), sample_people())
}

fn through(ids: [Str]) -> Service {
  :through_counsel(ids.map(id => Recipient { account_id: id, name: id }))
}

test "service follows a party's lawyers as they join and leave" {
  pat = party_with("pat", [("lee", march_term(2, 4)), ("max", march_term(3, 5))])
  themselves = Service.in_person(Recipient { account_id: "pat", name: "pat" })
  expect [1, 2, 3, 4, 5].map(day => served(pat, day: day))
    == [copy themselves, through(["lee"]), through(["lee", "max"]), through(["max"]), themselves]
}

test "a party with no lawyer is flagged for a lawyers-only filing, however easy they are to reach" {
  var pat = party_with("pat")
  pat.details.address = "1 Quay St"
  expect served(pat, :lawyers_only) == :flagged(:needs_lawyer)
}

test "a party who can't sign in is served by post, or else flagged" {
  var absent = party_with(each("ivy", "dis", "unknown"))
  expect served(absent) == :flagged(:no_address)
  absent.details.address = "1 Quay St"
  expect served(absent) == :by_post("1 Quay St")
}

test "a lawyer who can't sign in isn't a recipient, and their client isn't served instead" {
  absent: (Text, party.Term) = (each("ivy", "dis"), march_term(1))
  expect served(party_with("pat", [copy absent])) == :flagged(:lawyer_unreachable)
  expect served(party_with("pat", [absent, ("lee", march_term(1))])) == through(["lee"])
}
