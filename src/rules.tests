// These tests break each rule on purpose. The mutations never do, so nothing else would notice if a
// rule were weakened or removed.
import ./model/court_case { Caption, Case }
import ./model/person { Person }

fn sample_state() -> State {
  var db = State {}
  db.people.put("pat", Person("Pat"))
  db.cases.put("0", Case { caption: Caption { number: "0", title: "Pat v. Dee" } })
  db
}

// Returns the name of the rule that this edit would break, if it were made by `user_id`.
fn broken_by(user_id: Str, role: Role = :member, make_edit: fn(edit State)) -> Text? {
  before = sample_state()
  var after = copy before, tx = saved_state.fake_tx(user_id, Moment.epoch(), role.rank)
  make_edit(edit after)
  saved_state.run_rules(before, after, edit tx)
  tx.broken_rule.map(rule => Text("{rule.text()}"))
}

test "only the chief clerk changes the settings, and the date never goes back" {
  expect broken_by("chief", :chief_clerk, db => { db.court.zone = "Asia/Tokyo" }) is none
  expect broken_by("clerk", :clerk, db => { db.court.zone = "Asia/Tokyo" })
    == "only the chief clerk changes the settings"
  expect broken_by("chief", :chief_clerk, db => { db.court.zone = "America/Denver" })
    == "the court's date never goes back"
}

test "only a clerk changes a name or the roll" {
  rule = "only a clerk changes a name or the roll"
  lawyer = Person { profile: Profile { name: "Pat", bar_number: "1" } }
  expect broken_by("ann", db => db.people.put("ann", Person("Ann"))) is none
  expect broken_by("clerk", :clerk, db => db.people.put("pat", lawyer)) is none
  expect broken_by("pat", db => db.people.put("ann", Person("Ann"))) == rule
  expect broken_by("pat", db => db.people.put("pat", Person("Lee"))) == rule
  expect broken_by("pat", db => db.people.put("pat", lawyer)) == rule
  expect broken_by("ann", db => db.people.put("ann", lawyer)) == rule
}

test "only a clerk changes a case" {
  case = Case { caption: Caption { number: "1", title: "A v. B" } }
  expect broken_by("ann", :clerk, db => db.cases.put("1", case)) is none
  expect broken_by("ann", db => db.cases.put("1", case)) == "only a clerk changes a case"
}
