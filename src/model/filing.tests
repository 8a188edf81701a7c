import ./court { Court }
import ./party { march }
import ./service { Recipient, Service }

fn line_for(party_id: Str, service: Service) -> ServiceLine {
  ServiceLine { party_id, party_name: party_id, side: :defendant, service }
}

test "a filing from before there were kinds keeps its party, and shows whether a lawyer signed it" {
  (filer_id, party_id, lawyer_id) = each(("lee", "pat", some(Text("lee"))), ("dee", "dee", none))
  saved = FilingV1 {
    filed: Court {}.stamp(march(1).start_of_day()),
    filer_id,
    filer_name: "A filer",
    party_id,
    party_name: "A party",
    audience: :everyone,
    service_list: [
      line_for("pat", :through_counsel([Recipient { account_id: "lee", name: "Lee" }])),
      line_for("dee", :in_person(Recipient { account_id: "dee", name: "Dee" })),
    ],
  }

  signature = Signature { party_id, party_name: "A party", signer_name: "A filer", lawyer_id }
  expect Filing.upgrade(saved) == Filing {
    filed: saved.filed,
    filer_id,
    filer_name: "A filer",
    kind: :direct(signature),
    audience: :everyone,
    service_list: saved.service_list,
  }
}
