pub fn march(day: Int) -> Date {
  Date.of(2027, 3, day) else panic("that isn't a day in March")
}

pub fn march_term(starts: Int, stops: Int? = none) -> Term {
  Term { starts: march(starts), stops: stops.map(day => march(day)) }
}

// A party whose id, name and account are all `name`.
pub fn party_with(name: Name, lawyers: [(Text, Term)] = []) -> Party {
  Party {
    id: name,
    details: PartyDetails { name, side: :plaintiff, account_id: name },
    appearances: lawyers.map(((lawyer_id, term)) => Appearance { id: lawyer_id, lawyer_id, term }),
  }
}

test "a lawyer acts on the day that they start, and not on the day that they stop" {
  stages = [9, 10, 11, 12].map(day => march_term(10, 12).stage_on(march(day)))
  expect stages == [:upcoming, :acting, :acting, :ended]
}

test "a term that stops on the day that it starts covers no day" {
  expect not march_term(10, 10).covers(march(each(9, 10, 11)))
}

test "two terms overlap just if some day is in both" {
  terms = [march_term(2), march_term(5), march_term(2, 5), march_term(3, 3), march_term(4, 6)]
  (a, b) = (terms[each(0..5)], terms[each(0..5)])
  expect a.overlaps(b) == march(1).through(march(9)).any(day => a.covers(day) and b.covers(day))
}
