// Who is in a case, as its screen shows them.
import server/backend { Now, User }
import ./access { Visit }
import ./model/party { Appearance, Party, PartyDetails, Side, Stage, Term }
import ./model/person { Profile }
import ./model/service { Service, service_for }
import ./state { State }

pub data ListedLawyer { key appearance_id: Text, profile: Profile, term: Term, stage: Stage }

pub data ListedParty {
  key id: Text,
  name: Text,
  side: Side,
  lawyers: List<ListedLawyer>,

  // How an ordinary filing would reach them today. That can show their address, so a lawyer who is
  // off the record doesn't get it.
  service: Service?,
  details: PartyDetails?,  // Only the case's clerks get these.
}

export query list(user: User, now: Now, db: State, case_id: Text) -> List<ListedParty> {
  visit = access.visit(db, user, now, case_id)
  visit.case.parties.map(it => listed_party(db, visit, it))
}

fn listed_party(db: State, visit: Visit, party: Party) -> ListedParty {
  ListedParty {
    id: party.id,
    name: party.details.name,
    side: party.details.side,
    lawyers: party.appearances
      .sorted_by(it => it.term.starts)
      .map(it => listed_lawyer(db, visit, it)),
    service: if visit.standing() is :off_record {
      none
    } else {
      service_for(party, :everyone, visit.today, db.people)
    },
    details: if visit.standing() is :clerk { party.details } else { none },
  }
}

fn listed_lawyer(db: State, visit: Visit, appearance: Appearance) -> ListedLawyer {
  Appearance { id, lawyer_id, term } = appearance
  lawyer = db.people.get(lawyer_id) else panic("nobody is deleted while a case names them")
  ListedLawyer {
    appearance_id: id,
    profile: lawyer.profile,
    term,
    stage: term.stage_on(visit.today),
  }
}
