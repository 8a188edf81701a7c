// These tests break each rule on purpose. The mutations never do, so nothing else would notice if a
// rule were weakened or removed.
import ./model/court_case { Caption, Case }

fn sample_state() -> State { State {} }

// Returns the name of the rule that this edit would break, if it were made by `user_id`.
fn broken_by(user_id: Str, role: Role = :member, make_edit: fn(edit State)) -> Text? {
  before = sample_state()
  var after = copy before, tx = saved_state.fake_tx(user_id, Moment.epoch(), role.rank)
  make_edit(edit after)
  saved_state.run_rules(before, after, edit tx)
  tx.broken_rule.map(rule => Text("{rule.text()}"))
}

test "only a clerk sets someone else's name" {
  expect broken_by("ann", db => db.names.put("ann", "Ann")) is none
  expect broken_by("bo", :clerk, db => db.names.put("ann", "Ann")) is none
  expect broken_by("bo", db => db.names.put("ann", "Ann"))
    == "only a clerk sets someone else's name"
}

test "only a clerk changes a case" {
  case = Case { caption: Caption { number: "1", title: "A v. B" } }
  expect broken_by("ann", :clerk, db => db.cases.put("1", case)) is none
  expect broken_by("ann", db => db.cases.put("1", case)) == "only a clerk changes a case"
}
