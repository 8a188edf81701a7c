// These tests break each rule on purpose. The mutations never do, so nothing else would notice if a
// rule were weakened or removed.
import server/members
import server/private_rows { Private }
import ./invariants
import ./model/corrections { Correction }
import ./model/court { Court, Stamp }
import ./model/court_case { case_with }
import ./model/entry { Entry, FollowUp, Step }
import ./model/filing { Document, Signature }
import ./model/party { Appearance, Term, march, march_term, party_with }
import ./model/person { Person }
import ./state { HistoryNote }

// Lee represents Pat, as Old once did. Dee has no lawyer, and Gus's entry has been struck.
fn sample_state() -> State {
  var db = State {}
  db.people.put("pat", Person("Pat"))
  db.people.put("lee", Person("Lee"))
  db.people.put("nell", Person("Nell"))
  case = case_with([
    party_with("pat", [("lee", march_term(1)), ("old", march_term(1, 2))]),
    party_with("dee"),
  ])

  db.cases.put("1", Case { ..case, named_before: Set.of(["gus"]) })
  db.history.put(("1", "a"), note)
  db.entries.put(("1", 1), Entry { filing: Frozen.of(lees_filing(db)) })
  db.entries.put(("1", 9), Entry {
    filing: Frozen.of(lees_filing(db)),
    follow_ups: Frozen.of([for_dee(:excused("Ruled."))]),
  })

  for number in [1, 9] { db.documents.put(("1", number), Private("1", offer)) }
  db
}

const offer = Document { title: "Offer", text: "We offer $5." }

const lee_for_pat = Signature {
  party_id: "pat",
  party_name: "pat",
  signer_name: "Lee",
  lawyer_id: "lee",
}

// It's for lawyers only, so Dee is flagged.
fn lees_filing(db: State) -> Filing {
  case = db.cases.get("1") else panic("the sample has that case")
  Filing {
    filed: db.court.stamp(today),
    filer_id: "lee",
    filer_name: "Lee",
    kind: :direct(lee_for_pat),
    audience: :lawyers_only,
    service_list: service_list(case, :lawyers_only, march(9), db.people),
  }
}

// Returns the name of the rule that this edit would break, if it were made by `user_id`.
fn broken_by(user_id: Str, role: Role = :member, make_edit: fn(edit State)) -> Text? {
  before = sample_state()
  var after = copy before, tx = saved_state.fake_tx(user_id, today, role.rank)
  make_edit(edit after)
  broken_between(before, after, edit tx)
}

fn broken_between(before: State, after: State, edit tx: Tx) -> Text? {
  saved_state.run_rules(before, after, edit tx)
  tx.broken_rule.map(rule => Text("{rule.text()}"))
}

const today = march(9).start_of_day()
const note = HistoryNote { made: Court {}.stamp(Moment.epoch()), clerk: "Cy", summary: "Changed." }

fn edit_case(edit db: State, make_edit: fn(edit Case)) {
  _ = db.cases.update("1", case => make_edit(edit case))
  db.history.put(("1", "b"), note)
}

fn broken_by_case(make_edit: fn(edit Case)) -> Text? {
  broken_by("clerk", :clerk, db => edit_case(edit db, case => make_edit(edit case)))
}

// ## The court and its people

test "only the chief clerk changes the settings, and the date never goes back" {
  expect broken_by("chief", :chief_clerk, db => { db.court.zone = "Asia/Tokyo" }) is none
  expect broken_by("clerk", :clerk, db => { db.court.zone = "Asia/Tokyo" })
    == "only the chief clerk changes the settings"
  expect broken_by("chief", :chief_clerk, db => { db.court.zone = "America/Denver" })
    == "the court's date never goes back"
}

test "nobody whom an open case names changes the time zone" {
  chief = each("pat", "lee", "old")
  expect broken_by(chief, :chief_clerk, db => { db.court.name = "High Court" }) is none
  expect broken_by("gus", :chief_clerk, db => { db.court.zone = "Asia/Tokyo" }) is none
  expect broken_by(chief, :chief_clerk, db => { db.court.zone = "Asia/Tokyo" })
    == "nobody whom an open case names changes the time zone"
}

test "only a clerk changes a name or the roll" {
  rule = "only a clerk changes a name or the roll"
  lawyer = Person { profile: Profile { name: "Pat", bar_number: "1" } }
  expect broken_by("ann", db => db.people.put("ann", Person("Ann"))) is none
  expect broken_by("clerk", :clerk, db => db.people.put("pat", lawyer)) is none
  expect broken_by("pat", db => db.people.put("ann", Person("Ann"))) == rule
  expect broken_by("pat", db => db.people.put("pat", Person("Lee"))) == rule
  expect broken_by("pat", db => db.people.put("pat", lawyer)) == rule
  expect broken_by("ann", db => db.people.put("ann", lawyer)) == rule
}

// Returns the id of a new account, which is an invitee's since it has no password.
fn new_invitee(edit tx: Tx) -> Text {
  members.add_account(edit tx, "ivy@example.com", members.no_password(), state.database).id
}

test "only the chief clerk appoints clerks" {
  (by, given) = (Role.all[each(0..3)], Role.all[each(0..3)])
  var tx = saved_state.fake_tx("cy", today, by.rank)
  members.set_role(
    edit tx,
    new_invitee(edit tx),
    given.rank,
    members.allowed_by_app(),
    state.database,
  )
  refusal: Text? = if by is :chief_clerk or given is :member {
    none
  } else {
    "only the chief clerk appoints clerks"
  }

  expect broken_between(State {}, State {}, edit tx) == refusal
}

const mismatch = "a person's row matches their account"

test "a person's row is saved only as their account has it" {
  var tx = saved_state.fake_tx("cy", today, Role.clerk.rank), after = State {}
  (is_invited, is_disabled) = (each(true, false), each(true, false))
  after.people.put(new_invitee(edit tx), Person { ..Person("Ivy"), is_invited, is_disabled })
  expect broken_between(State {}, after, edit tx)
    == if is_invited and not is_disabled { none } else { some(Text(mismatch)) }
}

test "someone whose own account has changed has their row changed with it" {
  var tx = saved_state.fake_tx("", today), db = State {}
  ivy = new_invitee(edit tx)
  db.people.put(ivy, Person("Ivy"))
  saved_state.act_as(edit tx, ivy)
  expect broken_between(db, db, edit tx) == mismatch
}

test "nothing is served by a row that has fallen behind its account" {
  (is_late, is_in_step) = (each(false, true), each(false, true))
  var tx = saved_state.fake_tx(if is_late { "cy" } else { "lee" }, today, Role.clerk.rank)
  var before = sample_state()
  ivy = new_invitee(edit tx)
  before.people.put(ivy, Person { ..Person("Ivy"), is_invited: is_in_step })
  edit_case(edit before, it => {
    it.parties[1] = party_with("dee", [("lee", march_term(1)), (ivy, march_term(1))])
  })

  var after = copy before
  filing = lees_filing(before)
  if is_late {
    set_follow_ups(edit after, 1, [:served(filing.service_list[1].service)])
  } else {
    after.entries.put(("1", 2), Entry { filing: Frozen.of(filing) })
    after.documents.put(("1", 2), Private("1", offer))
  }

  expect broken_between(before, after, edit tx)
    == if is_in_step { none } else { some(Text(mismatch)) }
}

// ## Cases

test "only a neutral clerk changes a case" {
  rule = "only a neutral clerk changes a case"
  expect broken_by_case(it => { it.is_closed = true }) is none
  expect broken_by("ann", db => db.cases.put(each("1", "2"), case_with([]))) == rule
  expect broken_by(each("pat", "lee", "old", "gus"), :clerk, db => db.cases.put("1", case_with([])))
    == rule
  expect broken_by("cy", :clerk, db => db.cases.put("1", case_with([party_with("cy")]))) == rule
  expect broken_by("clerk", :clerk, db => db.cases.remove("1")) == rule
}

test "only a chief makes a case begin to name a chief" {
  (by, given) = (each(Role.clerk, :chief_clerk), Role.all[each(0..3)])
  (is_party, was) = (each(true, false), each("never named", "once named", "named"))
  var tx = saved_state.fake_tx("cy", today, by.rank), before = State {}
  ivy = new_invitee(edit tx)
  members.set_role(edit tx, ivy, given.rank, members.allowed_by_app(), state.database)
  naming =
    case_with([if is_party { party_with(ivy) } else { party_with("dee", [(ivy, march_term(1))]) }])
  if was == "once named" {
    before.cases.put("1", Case { ..case_with([]), named_before: Set.of([ivy]) })
  }

  if was == "named" { before.cases.put("1", naming) }
  var after = copy before
  after.cases.put("1", Case { ..naming, is_closed: true })
  expect only_chiefs_name_chiefs(before, after, tx)
    == (by is :chief_clerk or given is not :chief_clerk or was == "named")
}

test "nobody is a party and a lawyer in one case" {
  case = case_with([party_with("pat", [("dee", march_term(1, 2))]), party_with("dee")])
  expect broken_by("clerk", :clerk, db => db.cases.put("1", case))
    == "nobody is a party and a lawyer in one case"
}

test "every change to a case stays in its history" {
  rule = "every change to a case stays in its history"
  rewritten = HistoryNote { ..note, clerk: "Someone else" }
  expect broken_by("clerk", :clerk, db => db.cases.put("1", case_with([]))) == rule
  expect broken_by("clerk", :clerk, db => db.history.put(("1", "a"), rewritten)) == rule
  expect broken_by("clerk", :clerk, db => db.history.remove(("1", "a"))) == rule
}

test "a case remembers each account that it has named" {
  rule = "a case remembers each account that it has named"
  expect broken_by_case(it => { it.parties[1].details.account_id = none }) == rule
  expect broken_by_case(it => it.parties[0].appearances.truncate(1)) == rule
  expect broken_by_case(it => it.named_before.clear()) == rule
  expect broken_by_case(it => it.named_before.add("ann")) == rule
  expect broken_by_case(it => {
    it.parties[1].details.account_id = none
    it.named_before.add("dee")
  }) is none
}

// ## Corrections

// Both of the sample's filings were served on Lee, on March 9.
test "a correction flags each copy that went astray" {
  rule = "a correction flags each copy that went astray"
  expect broken_by_case(it => { it.parties[0].appearances[0].term = march_term(1, 10) }) is none
  expect broken_by_case(it => { it.parties[0].appearances[0].term = march_term(1, 9) }) == rule
  expect broken_by_case(it => {
    it.parties[0].appearances.clear()
    for id in ["lee", "old"] { it.named_before.add(id) }
  }) == rule
}

test "a change to a case rewrites no entry" {
  expect broken_by("clerk", :clerk, db => {
    edit_case(edit db, it => { it.is_closed = true })
    set_follow_ups(edit db, 1, [:excused("Why.")])
  }) == "a change to a case rewrites no entry"
}

// Pat's copy of each filing is flagged.
fn flag_pat(edit db: State, made: Stamp = Court {}.stamp(today)) {
  for number in [1, 9] {
    db.astray.put(("1", number, "pat"), Correction { made, clerk: "Cy" })
  }
}

test "a correction's flag is a neutral clerk's, and stays until it moves below its list" {
  rule = "a correction's flag is a neutral clerk's, and stays until it moves below its list"
  raised = Correction { made: Court {}.stamp(today), clerk: "Cy" }
  expect broken_by("clerk", :clerk, db => {
    edit_case(edit db, it => { it.parties[0].appearances[0].term = march_term(1, 9) })
    flag_pat(edit db)
  }) is none

  expect broken_by("ann", db => flag_pat(edit db)) == rule
  expect broken_by("gus", :clerk, db => flag_pat(edit db)) == rule
  expect broken_by("clerk", :clerk, db => flag_pat(edit db, note.made)) == rule
  expect broken_by("clerk", :clerk, db => db.astray.put(("1", 1, "acme"), raised)) == rule
  expect broken_by("clerk", :clerk, db => db.astray.put(("1", 2, "pat"), raised)) == rule
  expect broken_by_striking(db => flag_pat(edit db)) == rule

  earlier = Correction { ..raised, made: note.made }
  expect broken_once_flagged(db => move_flag(edit db, [earlier.flag_for("pat")])) is none
  expect broken_once_flagged(db => move_flag(edit db, [])) == rule
  expect broken_once_flagged(db => move_flag(edit db, [raised.flag_for("pat")])) == rule
  expect broken_once_flagged(db => flag_pat(edit db)) == rule
}

// Pat was flagged some time before this edit.
fn broken_once_flagged(make_edit: fn(edit State)) -> Text? {
  var before = sample_state(), tx = saved_state.fake_tx("clerk", today, Role.clerk.rank)
  flag_pat(edit before, note.made)
  var after = copy before
  make_edit(edit after)
  broken_between(before, after, edit tx)
}

fn move_flag(edit db: State, added: [FollowUp]) {
  db.astray.remove(("1", 1, "pat"))
  _ = db.entries.update(("1", 1), it => it.add_follow_ups(added))
}

// ## Filings

// Has Lee save their filing under `number`, once `tamper` has changed it.
fn broken_by_filing(number: Int, tamper: fn(edit Filing)) -> Text? {
  broken_by("lee", db => {
    var tampered = lees_filing(db)
    tamper(edit tampered)
    db.entries.put(("1", number), Entry { filing: Frozen.of(tampered) })
    db.documents.put(("1", number), Private("1", offer))
  })
}

test "a filing and its list stay as issued" {
  rule = "a filing and its list stay as issued"
  reworded = Private("1", Document { title: "Offer", text: "We offer $4." })
  expect broken_by_filing(1, it => { it.service_list[1].service = :by_post("1 Quay St") }) == rule
  expect broken_by_filing(1, it => { it.audience = :everyone }) == rule
  expect broken_by_filing(9, it => { it.responds_to = 1 }) == rule
  expect broken_by("chief", :chief_clerk, db => db.entries.remove(("1", 1))) == rule
  expect broken_by("lee", db => db.documents.put(("1", 1), reworded)) == rule
}

test "a filer speaks for their party today" {
  rule = "a filer speaks for their party today"
  expect broken_by_filing(2, _ => {}) is none
  expect broken_by_filing(2, it => { it.filer_id = "old" }) == rule
  expect broken_by_filing(2, it => {
    it.kind = :direct(Signature { ..lee_for_pat, party_id: "dee" })
  }) == rule

  for lawyer_id in [some(Text("old")), none] {
    expect broken_by_filing(2, it => { it.kind = :direct(Signature { ..lee_for_pat, lawyer_id }) })
      == rule
  }

  expect broken_by_filing(2, it => { it.filed.day = march(8) }) == rule
}

// Has someone save a notice as filing 2, once `tamper` has changed it.
fn broken_by_entering(user_id: Str, role: Role = :clerk, tamper: fn(edit Filing)) -> Text? {
  broken_by(user_id, role, db => {
    filer_name = person.name_of(db.people, user_id)
    var entered = Filing {
      ..lees_filing(db),
      filer_id: user_id,
      filer_name,
      kind: :court(CourtFiling { kind: :notice }),
    }

    tamper(edit entered)
    db.entries.put(("1", 2), Entry { filing: Frozen.of(entered) })
    db.documents.put(("1", 2), Private("1", offer))
  })
}

test "any other filing names the neutral clerk who entered it, in a case with parties" {
  rule = "any other filing names the neutral clerk who entered it, in a case with parties"
  expect broken_by_entering("nell", _ => {}) is none
  expect broken_by_entering("nell", :member, _ => {}) == rule
  expect broken_by_entering(each("pat", "lee", "old", "gus"), _ => {}) == rule
  expect broken_by_entering("nell", it => { it.filer_id = "cy" }) == rule
  expect broken_by_entering("nell", it => { it.filer_name = "Cy" }) == rule
  expect broken_by_entering("nell", it => { it.filed.day = march(8) }) == rule
  expect broken_by("nell", :clerk, db => {
    db.cases.put("2", case_with([]))
    db.history.put(("2", "a"), note)
    notice = Filing {
      ..lees_filing(db),
      filer_id: "nell",
      filer_name: "Nell",
      kind: :court(CourtFiling { kind: :notice }),
    }

    db.entries.put(("2", 1), Entry { filing: Frozen.of(Filing { ..notice, service_list: [] }) })
  }) == rule
}

// Has Nell enter a lawyers-only paper that Lee signed today, once `tamper` has changed it.
fn broken_by_paper(tamper: fn(edit Paper)) -> Text? {
  var paper = Paper { signed: lee_for_pat, received: march(9) }
  tamper(edit paper)
  broken_by_entering("nell", it => { it.kind = :paper(paper) })
}

test "a paper is recent, in an open case, and its signer spoke for the party that day" {
  rule = "a paper is recent, in an open case, and its signer spoke for the party that day"
  by_old = Signature { ..lee_for_pat, signer_name: "", lawyer_id: "old" }
  by_dee = Signature { party_id: "dee", party_name: "dee", signer_name: "dee", lawyer_id: none }
  expect broken_by_paper(_ => {}) is none
  expect broken_by_paper(it => { it = Paper { signed: by_old, received: march(1) } }) is none
  expect broken_by_paper(it => { it = Paper { signed: by_old, received: march(2) } }) == rule
  expect broken_by_paper(it => { it.received = march(10) }) == rule
  expect broken_by_paper(it => { it.signed.signer_name = "Old" }) == rule
  expect broken_by_paper(it => { it.signed.party_name = "dee" }) == rule
  expect broken_by_paper(it => { it.signed = by_dee }) == rule  // It's for lawyers only.
}

// The sample already has two of Lee's filings from today.
test "nobody enters over 100 filings in a case in one day" {
  total = each(100, 101)
  expect broken_by("lee", db => {
    for number in 10..8 + total {
      db.entries.put(("1", number), Entry { filing: Frozen.of(lees_filing(db)) })
      db.documents.put(("1", number), Private("1", offer))
    }
  })
    == if total == 100 {
      none
    } else {
      some(Text("nobody enters over 100 filings in a case in one day"))
    }
}

test "a new service list follows the record" {
  rule = "a new service list follows the record"
  expect broken_by_filing(2, it => it.service_list.truncate(1)) == rule
  expect broken_by_filing(2, it => { it.service_list[1].service = :by_post("1 Quay St") }) == rule
}

test "a filing responds only to an earlier one in its case" {
  rule = "a filing responds only to an earlier one in its case"
  expect broken_by_filing(2, it => { it.responds_to = 1 }) is none
  for number in [0, 2, 3] {
    expect broken_by_filing(2, it => { it.responds_to = number }) == rule
  }

  var after = sample_state()
  after.entries.put(("2", 2), Entry {
    filing: Frozen.of(Filing { ..lees_filing(after), responds_to: 1 }),
  })

  expect not responses_follow_their_filing(sample_state(), after)
}

// ## Striking

// Nell enters a notice as filing 2, and marks filing 1 as struck by it.
fn strike_first(edit db: State) {
  case = db.cases.get("1") else panic("the sample has that case")
  notice = Filing {
    filed: db.court.stamp(today),
    filer_id: "nell",
    filer_name: "Nell",
    kind: :court(CourtFiling { kind: :notice, strikes: 1 }),
    audience: :everyone,
    service_list: service_list(case, :everyone, march(9), db.people),
  }

  db.entries.put(("1", 2), Entry { filing: Frozen.of(notice) })
  db.documents.put(("1", 2), Private("1", offer))
  mark(edit db, 1, 2)
}

fn mark(edit db: State, number: Int, struck_by: Int?) {
  _ = db.entries.update(("1", number), it => { it.struck_by = struck_by })
}

fn broken_by_striking(tamper: fn(edit State)) -> Text? {
  broken_by("nell", :clerk, db => {
    strike_first(edit db)
    tamper(edit db)
  })
}

test "a struck filing stays as it is" {
  var before = sample_state(), tx = saved_state.fake_tx("nell", today, Role.clerk.rank)
  strike_first(edit before)
  var after = copy before
  match each(0, 1, 2) {
    0 => mark(edit after, 1, none)
    1 => mark(edit after, 1, 9)
    else => set_follow_ups(edit after, 1, [:excused("Why.")])
  }

  expect broken_between(before, after, edit tx) == "a struck filing stays as it is"
}

test "only a new order or notice to every party strikes a filing" {
  rule = "only a new order or notice to every party strikes a filing"
  expect broken_by_striking(_ => {}) is none
  expect broken_by("nell", :clerk, db => mark(edit db, 1, each(2, 9))) == rule
  expect broken_by_striking(db => mark(edit db, each(2, 9), 2)) == rule
  expect broken_by_striking(db => {
    secret = lees_filing(db)
    _ = db.entries.update(("1", 2), it => {
      it.filing = Frozen.of(Filing {
        ..it.filing.value,
        audience: :lawyers_only,
        service_list: secret.service_list,
      })
    })
  }) == rule

  // A list that leaves a party out breaks an earlier rule too.
  var after = sample_state()
  strike_first(edit after)
  _ = after.entries.update(
    ("1", 2),
    it => it.filing.edit_value(filed => filed.service_list.truncate(1)),
  )
  expect not only_the_court_strikes(sample_state(), after)
}

test "a filing that's said to be struck is marked so" {
  expect broken_by_striking(db => mark(edit db, 1, none))
    == "a filing that's said to be struck is marked so"
}

// ## Follow-ups

fn for_dee(step: Step) -> FollowUp {
  FollowUp { party_id: "dee", step, made: Court {}.stamp(today), clerk: "Cy" }
}

fn set_follow_ups(edit db: State, number: Int, steps: [Step]) {
  _ = db.entries.update(("1", number), it => { it.follow_ups = Frozen.of(steps.map(for_dee)) })
}

test "follow-ups are only added, by a neutral clerk" {
  rule = "follow-ups are only added, by a neutral clerk"
  expect broken_by("clerk", :clerk, db => set_follow_ups(edit db, 1, [:excused("Why.")])) is none
  expect broken_by("ann", db => set_follow_ups(edit db, 1, [:excused("Why.")])) == rule
  expect broken_by(each("pat", "gus"), :clerk, db => set_follow_ups(edit db, 1, [:excused("Why.")]))
    == rule
  expect broken_by("clerk", :clerk, db => set_follow_ups(edit db, 9, [])) == rule
  expect broken_by("clerk", :clerk, db => set_follow_ups(edit db, 9, [:posted, :posted])) == rule
}

test "late service follows the record" {
  to_the_party = Step.served(:by_post("1 Quay St"))
  expect broken_by("clerk", :clerk, db => set_follow_ups(edit db, 1, [to_the_party]))
    == "late service follows the record"
}

test "a follow-up leaves no flag of its party behind" {
  excuse = FollowUp { ..for_dee(:excused("Why.")), party_id: "pat" }
  flag = Correction { made: note.made, clerk: "Cy" }.flag_for("pat")
  expect broken_once_flagged(db => move_flag(edit db, [flag, excuse])) is none
  expect broken_once_flagged(db => {
    _ = db.entries.update(("1", 1), it => it.add_follow_ups([excuse]))
  }) == "a follow-up leaves no flag of its party behind"
}

test "a follow-up is a moved flag, or is dated now and fits a line of its list" {
  rule = "a follow-up is a moved flag, or is dated now and fits a line of its list"
  excuse = for_dee(:excused("Why."))
  added = each(
    for_dee(:posted),
    FollowUp { ..excuse, party_id: "acme" },
    FollowUp { ..excuse, made: note.made },
  )
  expect broken_by("clerk", :clerk, db => {
    _ = db.entries.update(("1", 1), it => it.add_follow_ups([added]))
  }) == rule
}

// ## Inboxes

test "only its reader marks a copy as opened" {
  expect broken_by("lee", db => db.opened.put(("lee", "1", 1), Moment.epoch())) is none
  expect broken_by("pat", db => db.opened.put(("lee", "1", 1), Moment.epoch()))
    == "only its reader marks a copy as opened"
}

// ## Invariants

test "a party whom a list names stays in the case" {
  rule = "a party whom a list names stays in the case"
  expect broken_by_case(it => it.parties.push(party_with("acme"))) is none
  expect broken_by_case(it => {
    it.parties.truncate(1)
    it.named_before.add("dee")
  }) == rule

  expect broken_by_case(it => { it.parties[1].id = "new" }) == rule
}

// A new list that names an outsider breaks an earlier rule, so this matters only at a start.
test "a list names only its case's parties" {
  var db = sample_state()
  expect invariants.listed_parties_are_in_the_case(State {}, db)
  edit_case(edit db, it => it.parties.truncate(1))
  expect not invariants.listed_parties_are_in_the_case(State {}, db)
}

test "an entry and its document go together" {
  rule = "an entry and its document go together"
  expect broken_by("lee", db => db.entries.put(("1", 2), Entry {
    filing: Frozen.of(lees_filing(db)),
  })) == rule

  expect broken_by("lee", db => db.documents.put(("1", 2), Private("1", offer))) == rule
  expect broken_by("lee", db => {
    db.entries.put(("1", 2), Entry { filing: Frozen.of(lees_filing(db)) })
    db.documents.put(("1", 2), Private("another case", offer))
  }) == rule
}

test "a lawyer's terms for one party never overlap" {
  rule = "a lawyer's terms for one party never overlap"
  (back, too_soon) = (march_term(2), march_term(1, 3))
  expect broken_by_case(it => it.parties[0].appearances.push(olds(back))) is none
  expect broken_by_case(it => it.parties[1].appearances.push(olds(too_soon))) is none
  expect broken_by_case(it => it.parties[0].appearances.push(olds(too_soon))) == rule
}

fn olds(term: Term) -> Appearance { Appearance { id: "again", lawyer_id: "old", term } }

test "no two parties share an id" {
  expect broken_by_case(it => it.parties.push(party_with("dee"))) == "no two parties share an id"
}
