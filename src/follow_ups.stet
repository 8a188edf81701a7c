// The calls by which a clerk deals with a flag or an unposted copy. desk.stet finds those, and puts
// them in pages.
import calls { Seen }
import time { Date }
import server/backend { Now, Staff, Tx, User }
import ./access
import ./astray { Astray }
import ./copies { Pile }
import ./desk
import ./model/court_case { Case }
import ./model/entry { Entry, FollowUp, Step }
import ./model/person { People }
import ./model/service { Service, ServiceLine, service_for }
import ./service_mail
import ./state { EntryKey, State }

pub type Reason = entry.Reason

// One party's copy of one filing. `today` is how they'd be served if it were filed now.
pub data Task { case_id: Text, number: Int, party_id: Text, outstanding: Service, today: Service }

pub fn Task.may_serve(self) -> Bool { @today is not :flagged(_) and @today != @outstanding }

// Returns none if the copy needs nothing of a clerk.
pub fn task_for(
  people: People,
  astray: Astray,
  case: Case,
  key: EntryKey,
  found: Entry,
  line: ServiceLine,
  day: Date,
) -> Task? {
  how = try copies.outstanding(astray, key, found, line)
  party = case.party(line.party_id) else panic("a party on a service list is never removed")
  today = service_for(party, found.filing.audience, day, people)
  Task { case_id: key.0, number: key.1, party_id: line.party_id, outstanding: how, today }
}

// ## Reading the desk

export query count(staff: Staff, now: Now, db: State) -> desk.Counts {
  desk.counts(db, User.of_staff(staff), now)
}

export query waiting(
  staff: Staff,
  now: Now,
  db: State,
  pile: Pile,
  search: Text,
  page: Int,
) -> desk.Page {
  // A clerk is never refused their desk.
  claim succeeds and identical(result, desk.page(db, User.of_staff(staff), now, pile, search, page))

  desk.page(db, User.of_staff(staff), now, pile, search, page)
}

// ## Settling a copy

// Serves whoever stands for the party now.
export mutation serve(_: Staff, edit db: State, edit tx: Tx, seen: Seen<Task>) {
  task = current_task(db, tx, seen)
  if not task.may_serve() {
    fail calls.invalid("There's nobody new to serve for that party.")
  }

  add_follow_up(edit db, tx, task, :served(task.today))
  key = (task.case_id, task.number)
  filed = db.entries.get(key)?.filing else panic("a task has its entry")
  service_mail.queue(edit tx, key, filed, Set.of(task.today.account_ids()))
}

export mutation mark_posted(_: Staff, edit db: State, edit tx: Tx, seen: Seen<Task>) {
  task = current_task(db, tx, seen)
  if task.outstanding is not :by_post(_) { fail calls.invalid("That copy isn't one to post.") }
  add_follow_up(edit db, tx, task, :posted)
}

// Records why the party won't be served through the app.
export mutation excuse(_: Staff, edit db: State, edit tx: Tx, seen: Seen<Task>, reason: Reason) {
  task = current_task(db, tx, seen)
  add_follow_up(edit db, tx, task, :excused(reason))
}

// What the clerk saw comes from their browser, so this works the task out again and compares them.
fn current_task(db: State, tx: Tx, seen: Seen<Task>) -> Task {
  Task { case_id, number, party_id, .. } = seen.value
  case = access.case_to_keep(db, tx, case_id)
  found = db.entries.get((case_id, number)) else fail calls.not_found()
  if found.struck_by is not none {
    fail calls.invalid("That filing has been struck, so nobody is to be served with it.")
  }

  line =
    found.filing.service_list.first_where(it => it.party_id == party_id) else fail calls.not_found()
  task = task_for(
    db.people,
    db.astray,
    case,
    (case_id, number),
    found,
    line,
    db.court.date_at(tx.now),
  ) else fail calls.invalid("A clerk has already dealt with that.")
  seen.check_unchanged(task)
  task
}

fn add_follow_up(edit db: State, tx: Tx, task: Task, step: Step) {
  clerk = person.name_of(db.people, tx.user_id)
  follow_up = FollowUp { party_id: task.party_id, step, made: db.court.stamp(tx.now), clerk }
  copies.add_follow_up(edit db, (task.case_id, task.number), follow_up)
}
