// The flags and the unposted copies that wait for a clerk, and the ways to deal with one.
import calls { Seen }
import time { Date }
import server/backend { Now, Staff, Tx, User }
import ./access { Visit }
import ./model/court_case { Caption, Case }
import ./model/entry { Entry, FollowUp, Step }
import ./model/person { People }
import ./model/plain
import ./model/service { Audience, Service, ServiceLine, service_for }
import ./roles { Role }
import ./service_mail
import ./state { EntryKey, State }

pub type Reason = entry.Reason

// One party's copy of one filing. `today` is how they'd be served if it were filed now.
pub data Task { case_id: Text, number: Int, party_id: Text, outstanding: Service, today: Service }

pub data ListedTask {
  task: Task,
  may_serve: Bool,
  party_name: Text,
  caption: Caption,
  title: Text?,
  audience: Audience,
  filed_on: Date,
}

// Gives the oldest first.
export query waiting(staff: Staff, now: Now, db: State) -> List<ListedTask> {
  // Every open flag and unposted copy is on the desk of every clerk whom its case has never
  // named.
  claim if succeeds {
    every key: EntryKey {
      if access.is_neutral(db, User.of_staff(staff), key.0) and db.entries.get(key) is some(found) {
        every line in found.filing.service_list {
          if plain.has_open_flag(found, line) or plain.awaits_post(found, line) {
            any it in result { it.task.is_for(key, found, line) }
          }
        }
      }
    }
  }

  // A clerk is never refused their desk, as long as each entry has its case.
  claim if staff.role >= Role.clerk.rank and every key: EntryKey {
    if db.entries.has(key) { db.cases.has(key.0) }
  } {
    succeeds
  }

  needing = access.entries_needing(db, User.of_staff(staff), now)
  by_entry = needing.map(((visit, number, found)) => {
    listed_tasks(db.people, visit, number, found, access.document(db, visit, number)?.title)
  })

  listed = by_entry.flatten().sorted_by(it => it.filed_on)

  // Sorting loses no entry's tasks.
  prove every (visit, number, found) in needing {
    every line in found.filing.service_list {
      if found.outstanding(line) is not none {
        any it in listed { it.task.is_for((visit.case_id, number), found, line) }
      }
    }
  }

  listed
}

spec fn Task.is_for(self, key: EntryKey, found: Entry, line: ServiceLine) -> Bool {
  (@case_id, @number) == key
    and @party_id == line.party_id
    and found.outstanding(line) == @outstanding
}

fn listed_tasks(
  people: People,
  visit: Visit,
  number: Int,
  found: Entry,
  title: Text?,
) -> List<ListedTask> {
  claim every line in found.filing.service_list {
    if found.outstanding(line) is not none {
      any it in result { it.task.is_for((visit.case_id, number), found, line) }
    }
  }

  found.filing.service_list.filter_map(line => {
    task = try task_for(people, visit.case, (visit.case_id, number), found, line, visit.today)
    ListedTask {
      may_serve: task.may_serve(),
      task,
      party_name: line.party_name,
      caption: visit.case.caption,
      title,
      audience: found.filing.audience,
      filed_on: found.filing.filed.day,
    }
  })
}

// Serves whoever stands for the party now.
export mutation serve(_: Staff, edit db: State, edit tx: Tx, seen: Seen<Task>) {
  task = current_task(db, tx, seen)
  if not task.may_serve() {
    fail calls.invalid("There's nobody new to serve for that party.")
  }

  add_follow_up(edit db, tx, task, :served(task.today))
  key = (task.case_id, task.number)
  filed = db.entries.get(key)?.filing else panic("a task has its entry")
  service_mail.queue(edit tx, key, filed, Set.of(task.today.account_ids()))
}

export mutation mark_posted(_: Staff, edit db: State, edit tx: Tx, seen: Seen<Task>) {
  task = current_task(db, tx, seen)
  if task.outstanding is not :by_post(_) { fail calls.invalid("That copy isn't one to post.") }
  add_follow_up(edit db, tx, task, :posted)
}

// Records why the party won't be served through the app.
export mutation excuse(_: Staff, edit db: State, edit tx: Tx, seen: Seen<Task>, reason: Reason) {
  task = current_task(db, tx, seen)
  add_follow_up(edit db, tx, task, :excused(reason))
}

fn Task.may_serve(self) -> Bool { @today is not :flagged(_) and @today != @outstanding }

fn task_for(
  people: People,
  case: Case,
  key: EntryKey,
  found: Entry,
  line: ServiceLine,
  day: Date,
) -> Task? {
  outstanding = try found.outstanding(line)
  party = case.party(line.party_id) else panic("a party on a service list is never removed")
  today = service_for(party, found.filing.audience, day, people)
  Task { case_id: key.0, number: key.1, party_id: line.party_id, outstanding, today }
}

// What the clerk saw comes from their browser, so this works the task out again and compares them.
fn current_task(db: State, tx: Tx, seen: Seen<Task>) -> Task {
  Task { case_id, number, party_id, .. } = seen.value
  case = access.case_to_keep(db, tx, case_id)
  found = db.entries.get((case_id, number)) else fail calls.not_found()
  if found.struck_by is not none {
    fail calls.invalid("That filing has been struck, so nobody is to be served with it.")
  }

  line =
    found.filing.service_list.first_where(it => it.party_id == party_id) else fail calls.not_found()
  task = task_for(db.people, case, (case_id, number), found, line, db.court.date_at(tx.now))
    else fail calls.invalid("A clerk has already dealt with that.")
  seen.check_unchanged(task)
  task
}

fn add_follow_up(edit db: State, tx: Tx, task: Task, step: Step) {
  clerk = person.name_of(db.people, tx.user_id)
  follow_up = FollowUp { party_id: task.party_id, step, made: db.court.stamp(tx.now), clerk }
  _ = db.entries.update((task.case_id, task.number), it => it.add_follow_ups([follow_up]))
}
