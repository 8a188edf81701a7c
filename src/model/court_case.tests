import ./party { march, march_term, party_with }

pub fn case_with(parties: List<Party>) -> Case {
  Case { caption: Caption { number: "27-CV-1", title: "Pat v. Dee" }, parties }
}

test "a lawyer who leaves one party and later joins another is off the record in between" {
  case = case_with([
    party_with("pat", [("lee", march_term(2, 4))]),
    party_with("dee", [("lee", march_term(5))]),
  ])

  standings = [1, 2, 4, 5].map(day => case.standing_of("lee", is_clerk: false, day: march(day)))
  expect standings == [:off_record, :counsel, :off_record, :counsel]
}

test "a clerk whom the case names isn't its clerk" {
  case = case_with([party_with("pat", [("lee", march_term(2, 4))])])
  standings = ["pat", "lee", "cy"].map(id => case.standing_of(id, is_clerk: true, day: march(9)))
  expect standings == [:party, :off_record, :clerk]
  expect case.standing_of("cy", is_clerk: false, day: march(9)) is :stranger
}
