// The flags and the unposted copies that wait for a clerk, and the ways to deal with one.
import calls { Seen }
import text_search
import time { Date }
import server/backend { Now, Staff, Tx, User }
import ./access { Visit }
import ./copies { Pile }
import ./model/court_case { Caption, Case }
import ./model/entry { Entry, FollowUp, Step }
import ./model/person
import ./model/service { Audience, Service, ServiceLine, service_for }
import ./service_mail
import ./state { EntryKey, State }

pub type Reason = entry.Reason

// One party's copy of one filing. `today` is how they'd be served if it were filed now.
pub data Task { case_id: Text, number: Int, party_id: Text, outstanding: Service, today: Service }

pub data ListedTask {
  task: Task,
  may_serve: Bool,
  party_name: Text,
  caption: Caption,
  title: Text?,
  audience: Audience,
  filed_on: Date,
}

pub data Counts { flags: Int = 0, post: Int = 0 }

export query count(staff: Staff, now: Now, db: State) -> Counts {
  var counts = Counts {}
  for visit in access.visits_needing(db, User.of_staff(staff), now) {
    for (number, found) in copies.entries_with_work(db, visit) {
      key = (visit.case_id, number)
      counts.flags += copies.lines_in(:flags, db, key, found).size
      counts.post += copies.lines_in(:post, db, key, found).size
    }
  }

  counts
}

// A filing that has tasks. They share it, and it shares its case, since there may be a million.
data Waiting { key: EntryKey, case: Frozen<Case>, entry: Entry, title: Text? }

// A task, as a line of its filing's list.
data Place { waiting: Frozen<Waiting>, at: Int }

fn Place.line(self) -> read ServiceLine { @waiting.entry.filing.service_list[@at] }

fn places_in(db: State, clerk: User, now: Moment, pile: Pile) -> List<Place> {
  // Every open flag and unposted copy is on the desk of every clerk whom its case has never named.
  claim every key: EntryKey {
    if access.is_neutral(db, clerk, key.0) and db.entries.get(key) is some(found) {
      every at, line in found.filing.service_list {
        if copies.is_in(pile, db, key, found, line) {
          any it in result { it.is_at(key, found, at) }
        }
      }
    }
  }

  oldest_first(db, clerk, now).flat_map(waiting => places_of(waiting, db, pile))
}

fn oldest_first(db: State, clerk: User, now: Moment) -> List<Frozen<Waiting>> {
  claim every key: EntryKey {
    if access.is_neutral(db, clerk, key.0)
        and db.entries.get(key) is some(found)
        and copies.has_work(db, key) {
      any it in result { it.key == key and identical(it.entry, found) }
    }
  }

  by_case = access.visits_needing(db, clerk, now).map(visit => waiting_in(db, visit))
  by_case.flatten().sorted_by(it => (it.entry.filing.filed.day, it.entry.filing.filed.moment))
}

spec fn Place.is_at(self, key: EntryKey, found: Entry, at: Int) -> Bool {
  @waiting.key == key and identical(@waiting.entry, found) and @at == at
}

// Titles are fetched by a `map`, which is the shape that privacy.stet's proof can follow.
fn waiting_in(db: State, visit: Visit) -> List<Frozen<Waiting>> {
  claim every key: EntryKey {
    if key.0 == visit.case_id and db.entries.get(key) is some(found) and copies.has_work(db, key) {
      any it in result { it.key == key and identical(it.entry, found) }
    }
  }

  case = Frozen.of(visit.case)
  copies.entries_with_work(db, visit).map(((number, entry)) => {
    title = access.document(db, visit, number)?.title
    Frozen.of(Waiting { key: (visit.case_id, number), case, entry, title })
  })
}

fn places_of(waiting: Frozen<Waiting>, db: State, pile: Pile) -> List<Place> {
  claim every at, line in waiting.entry.filing.service_list {
    if copies.is_in(pile, db, waiting.key, waiting.entry, line) {
      any it in result { it.is_at(waiting.key, waiting.entry, at) }
    }
  }

  copies.lines_in(pile, db, waiting.key, waiting.entry).map(at => Place { waiting, at })
}

const page_size = 50

// `total` counts the tasks that the search found, on all of the pages.
pub data TaskPage { rows: List<ListedTask>, number: Size, page_count: Size, total: Size }

// Pages are numbered from 1. If there's no such page, as when its last task has just been settled,
// this gives the nearest.
export query waiting(
  staff: Staff,
  now: Now,
  db: State,
  pile: Pile,
  search: Text,
  page: Int,
) -> TaskPage {
  // A clerk is never refused their desk, and with no search, each task in the pile is on its page.
  claim succeeds
  spec all = places_in(db, User.of_staff(staff), now, pile)
  claim if succeeds and search.is_empty() {
    every i, place in all {
      i / page_size < result.page_count
        and if page == i / page_size + 1 {
          any it in result.rows { it.task.is_for(place, db) }
        }
    }
  }

  var places = places_in(db, User.of_staff(staff), now, pile)
  if not search.is_empty() { places = matching(places, search) }
  page_count = max(1, places.size.ceil_div(page_size))
  number = page.clamp(1, page_count)
  shown = places[(number - 1) * page_size..min(number * page_size, places.size)]
  today = db.court.date_at(now)
  TaskPage { rows: shown.map(it => listed(db, it, today)), number, page_count, total: places.size }
}

spec fn Task.is_for(self, place: Place, db: State) -> Bool {
  (@case_id, @number) == place.waiting.key
    and @party_id == place.line().party_id
    and copies.outstanding(db, place.waiting.key, place.waiting.entry, place.line()) == @outstanding
}

// Keeps those whose party, filing and case have every word of the search between them.
fn matching(places: [Place], search: Str) -> List<Place> {
  words = search.words().list()
  places.filter(place => {
    Waiting { key, case, title, .. } = place.waiting.value
    caption = case.caption
    text =
      "{place.line().party_name} {title else ""} {caption.number} {caption.title} Filing {key.1}"
    words.all(word => text_search.contains(text, word))
  })
}

fn listed(db: State, place: Place, today: Date) -> ListedTask {
  Waiting { key, case, entry: found, title } = place.waiting.value
  task = task_for(db, case, key, found, place.line(), today)
    else panic("a line is in a pile only if it has a task")
  ListedTask {
    may_serve: task.may_serve(),
    task,
    party_name: place.line().party_name,
    caption: case.caption,
    title,
    audience: found.filing.audience,
    filed_on: found.filing.filed.day,
  }
}

// Serves whoever stands for the party now.
export mutation serve(_: Staff, edit db: State, edit tx: Tx, seen: Seen<Task>) {
  task = current_task(db, tx, seen)
  if not task.may_serve() {
    fail calls.invalid("There's nobody new to serve for that party.")
  }

  add_follow_up(edit db, tx, task, :served(task.today))
  key = (task.case_id, task.number)
  filed = db.entries.get(key)?.filing else panic("a task has its entry")
  service_mail.queue(edit tx, key, filed, Set.of(task.today.account_ids()))
}

export mutation mark_posted(_: Staff, edit db: State, edit tx: Tx, seen: Seen<Task>) {
  task = current_task(db, tx, seen)
  if task.outstanding is not :by_post(_) { fail calls.invalid("That copy isn't one to post.") }
  add_follow_up(edit db, tx, task, :posted)
}

// Records why the party won't be served through the app.
export mutation excuse(_: Staff, edit db: State, edit tx: Tx, seen: Seen<Task>, reason: Reason) {
  task = current_task(db, tx, seen)
  add_follow_up(edit db, tx, task, :excused(reason))
}

fn Task.may_serve(self) -> Bool { @today is not :flagged(_) and @today != @outstanding }

fn task_for(
  db: State,
  case: Case,
  key: EntryKey,
  found: Entry,
  line: ServiceLine,
  day: Date,
) -> Task? {
  how = try copies.outstanding(db, key, found, line)
  party = case.party(line.party_id) else panic("a party on a service list is never removed")
  today = service_for(party, found.filing.audience, day, db.people)
  Task { case_id: key.0, number: key.1, party_id: line.party_id, outstanding: how, today }
}

// What the clerk saw comes from their browser, so this works the task out again and compares them.
fn current_task(db: State, tx: Tx, seen: Seen<Task>) -> Task {
  Task { case_id, number, party_id, .. } = seen.value
  case = access.case_to_keep(db, tx, case_id)
  found = db.entries.get((case_id, number)) else fail calls.not_found()
  if found.struck_by is not none {
    fail calls.invalid("That filing has been struck, so nobody is to be served with it.")
  }

  line =
    found.filing.service_list.first_where(it => it.party_id == party_id) else fail calls.not_found()
  task = task_for(db, case, (case_id, number), found, line, db.court.date_at(tx.now))
    else fail calls.invalid("A clerk has already dealt with that.")
  seen.check_unchanged(task)
  task
}

fn add_follow_up(edit db: State, tx: Tx, task: Task, step: Step) {
  clerk = person.name_of(db.people, tx.user_id)
  follow_up = FollowUp { party_id: task.party_id, step, made: db.court.stamp(tx.now), clerk }
  copies.add_follow_up(edit db, (task.case_id, task.number), follow_up)
}
