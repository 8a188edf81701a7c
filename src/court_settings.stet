// The court's name and time zone, which the chief clerk sets.
import calls { Edit }
import time { Date }
import tzdata
import server/backend { Now, Staff, Tx, User }
import ./account_guards
import ./model/court { Court }
import ./model/person { Name }
import ./roles
import ./state { State }

pub data Settings { name: Name, zone: Text }
pub data CourtToday { settings: Settings, today: Date }

fn Settings.new(saved: Court) -> Settings { Settings { name: saved.name, zone: saved.zone } }

export query current(_: User, now: Now, db: State) -> CourtToday {
  CourtToday { settings: Settings(db.court), today: db.court.date_at(now) }
}

export query zones(_: Staff) -> List<Text> { tzdata.names() }

export mutation update(_: Staff, edit db: State, edit tx: Tx, change: Edit<Settings>) -> Settings {
  roles.check_is_chief(tx.role)
  Settings { name, zone } = change.over(Settings(db.court))
  if zone != db.court.zone { account_guards.check_chief_has_no_open_case(db, tx) }
  changed = Court { name, zone }
  if tzdata.load(zone) is none {
    fail calls.invalid("Choose a time zone from the list.", field: "zone")
  }

  // Going back a day would reopen filings to a lawyer who has just left.
  if db.cases.size() > 0 and changed.date_at(tx.now) < db.court.date_at(tx.now) {
    fail calls.invalid(
      "It's still yesterday in that zone, and the court's date can't go back. Try again after midnight there.",
      field: "zone",
    )
  }

  db.court = changed
  Settings(changed)
}
