// The clerk's desk: the copies that wait in each pile, across the court's cases, a page at a time.
// follow_ups.stet serves it, and has the calls that settle a copy.
import text_search
import time { Date }
import server/backend { User }
import ./access { Visit }
import ./astray { Astray }
import ./copies { Pile }
import ./follow_ups { Task }
import ./model/court_case { Caption, Case }
import ./model/entry { Entry }
import ./model/person { People }
import ./model/service { Audience, ServiceLine }
import ./state { EntryKey, State }

// How many copies each pile has.
pub data Counts { flags: Int = 0, post: Int = 0 }

pub fn counts(db: State, clerk: User, now: Moment) -> Counts {
  var sizes = Counts {}
  for visit in visits_with_work(db, clerk, now) {
    for (number, found) in copies.entries_with_work(db, visit) {
      key = (visit.case_id, number)
      sizes.flags += copies.lines_in(:flags, db.astray, key, found).size
      sizes.post += copies.lines_in(:post, db.astray, key, found).size
    }
  }

  sizes
}

// ## Pages

const page_size = 50

// A task, with what the desk says about it.
pub data Row {
  task: Task,
  may_serve: Bool,
  party_name: Text,
  caption: Caption,
  title: Text?,
  audience: Audience,
  filed_on: Date,
}

// `total` counts the rows that the search found, on all of the pages.
pub data Page { rows: List<Row>, number: Size, page_count: Size, total: Size }

// Pages are numbered from 1. If there's no such page, as when its last task has just been settled,
// this gives the nearest.
pub fn page(db: State, clerk: User, now: Moment, pile: Pile, search: Str, asked: Int) -> Page {
  // With no search, each task in the pile is on its page.
  spec all = whole_pile(db, clerk, now, pile)
  claim if search.is_empty() {
    every i, source in all {
      i / page_size < result.page_count
        and if asked == i / page_size + 1 {
          any row in result.rows { source.gives(row.task, db) }
        }
    }
  }

  var sources = whole_pile(db, clerk, now, pile)
  if not search.is_empty() { sources = matching(sources, search) }
  page_count = max(1, sources.size.ceil_div(page_size))
  number = asked.clamp(1, page_count)
  shown = sources[(number - 1) * page_size..min(number * page_size, sources.size)]
  today = db.court.date_at(now)
  Page {
    rows: shown.map(it => it.row(db.people, db.astray, today)),
    number,
    page_count,
    total: sources.size,
  }
}

// Keeps those whose party, filing and case have every word of the search between them.
fn matching(sources: [RowSource], search: Str) -> List<RowSource> {
  words = search.words().list()
  sources.filter(source => {
    DeskFiling { key, case, title, .. } = source.filing.value
    caption = case.caption
    text =
      "{source.line().party_name} {title else ""} {caption.number} {caption.title} Filing {key.1}"
    words.all(word => text_search.contains(text, word))
  })
}

// ## What the rows are made from
// A pile may have a million rows, so only those on the page are made. Until then each is just a
// position on its filing's list. They share that filing, and it shares its case.

data DeskFiling { key: EntryKey, case: Frozen<Case>, entry: Entry, title: Text? }
data RowSource { filing: Frozen<DeskFiling>, at: Int }

fn RowSource.line(self) -> read ServiceLine { @filing.entry.filing.service_list[@at] }

fn RowSource.row(self, people: People, astray: Astray, today: Date) -> Row {
  DeskFiling { key, case, entry: found, title } = @filing.value
  task = follow_ups.task_for(people, astray, case, key, found, @line(), today)
    else panic("a line is in a pile only if it has a task")
  Row {
    may_serve: task.may_serve(),
    task,
    party_name: @line().party_name,
    caption: case.caption,
    title,
    audience: found.filing.audience,
    filed_on: found.filing.filed.day,
  }
}

spec fn RowSource.is_at(self, key: EntryKey, found: Entry, at: Int) -> Bool {
  @filing.key == key and identical(@filing.entry, found) and @at == at
}

spec fn RowSource.gives(self, task: Task, db: State) -> Bool {
  (task.case_id, task.number) == @filing.key
    and task.party_id == @line().party_id
    and copies.outstanding(db.astray, @filing.key, @filing.entry, @line()) == task.outstanding
}

// ## Finding the work

fn whole_pile(db: State, clerk: User, now: Moment, pile: Pile) -> List<RowSource> {
  // Every open flag and unposted copy is on the desk of every clerk whom its case has never named.
  claim every key: EntryKey {
    if access.is_neutral(db, clerk, key.0) and db.entries.get(key) is some(found) {
      every at, line in found.filing.service_list {
        if copies.is_in(pile, db.astray, key, found, line) {
          any it in result { it.is_at(key, found, at) }
        }
      }
    }
  }

  oldest_first(db, clerk, now).flat_map(filing => sources_in(db.astray, filing, pile))
}

fn sources_in(astray: Astray, filing: Frozen<DeskFiling>, pile: Pile) -> List<RowSource> {
  claim every at, line in filing.entry.filing.service_list {
    if copies.is_in(pile, astray, filing.key, filing.entry, line) {
      any it in result { it.is_at(filing.key, filing.entry, at) }
    }
  }

  copies.lines_in(pile, astray, filing.key, filing.entry).map(at => RowSource { filing, at })
}

fn oldest_first(db: State, clerk: User, now: Moment) -> List<Frozen<DeskFiling>> {
  claim every key: EntryKey {
    if access.is_neutral(db, clerk, key.0)
        and db.entries.get(key) is some(found)
        and copies.has_work(db, key) {
      any it in result { it.key == key and identical(it.entry, found) }
    }
  }

  by_case = visits_with_work(db, clerk, now).map(visit => filings_in(db, visit))
  by_case.flatten().sorted_by(it => (it.entry.filing.filed.day, it.entry.filing.filed.moment))
}

// Titles are fetched by a `map`, which is the shape that privacy.stet's proof can follow.
fn filings_in(db: State, visit: Visit) -> List<Frozen<DeskFiling>> {
  claim every key: EntryKey {
    if key.0 == visit.case_id and db.entries.get(key) is some(found) and copies.has_work(db, key) {
      any it in result { it.key == key and identical(it.entry, found) }
    }
  }

  case = Frozen.of(visit.case)
  copies.entries_with_work(db, visit).map(((number, entry)) => {
    title = access.document(db, visit, number)?.title
    Frozen.of(DeskFiling { key: (visit.case_id, number), case, entry, title })
  })
}

// A visit to each case that has work for a clerk, if this one may keep it.
fn visits_with_work(db: State, clerk: User, now: Moment) -> List<Visit> {
  claim every by in result { by.is_made_by(db, clerk, now) }
  claim every key: EntryKey {
    if access.is_neutral(db, clerk, key.0) and copies.has_work(db, key) {
      any by in result { by.case_id == key.0 }
    }
  }

  ids = db.cases.all().keys().filter(id => copies.case_has_work(db, id))
  prove every key: EntryKey {
    if db.cases.has(key.0) and copies.has_work(db, key) { ids.has(key.0) }
  }

  access.clerks_visits(db, clerk, now, ids)
}
