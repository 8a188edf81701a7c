// Warns the clerks of each party who has no recipient, or soon won't, before anything is filed.
import time { Date }
import server/backend { Now, Staff, User }
import ./access
import ./model/court_case { Caption }
import ./model/party { Party }
import ./model/person { People }
import ./model/service { Flag, service_for }
import ./state { State }

const warning_days = 30

// `starts` is none if the party has no recipient already.
pub data Gap {
  key party_id: Text,
  party_name: Text,
  case_id: Text,
  caption: Caption,
  flag: Flag,
  starts: Date?,
}

// Gives the soonest first.
export query list(staff: Staff, now: Now, db: State) -> List<Gap> {
  var gaps = List<Gap>()
  for visit in access.visits(db, User.of_staff(staff), now) {
    if visit.case.is_closed or visit.standing() is not :clerk { continue }
    for party in visit.case.parties {
      (day, flag) = next_gap(party, visit.today, db.people) else continue
      gaps.push(Gap {
        party_id: party.id,
        party_name: party.details.name,
        case_id: visit.case_id,
        caption: visit.case.caption,
        flag,
        starts: if day == visit.today { none } else { day },
      })
    }
  }

  gaps.sorted_by(gap => (gap.starts is not none, gap.starts?.day_number() else 0))
}

// Returns the first day on which an ordinary filing would be flagged for this party, and why.
fn next_gap(party: Party, today: Date, people: People) -> (Date, Flag)? {
  for days_ahead in 0..=warning_days {
    day = try today.plus_days(days_ahead)

    // Service only changes on a day when a lawyer starts or stops.
    is_change = party.appearances.any(it => it.term.starts == day or it.term.stops == day)
    if days_ahead > 0 and not is_change { continue }
    if service_for(party, :everyone, day, people) is :flagged(flag) { return (day, flag) }
  }

  none
}
