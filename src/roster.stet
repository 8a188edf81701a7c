// Who is in a case, as its screen shows them.
import server/backend { Now, User }
import ./access { Visit }
import ./model/party { Party, PartyDetails, Side }
import ./state { State }

// Only the case's clerks get the `details`.
pub data ListedParty { key id: Text, name: Text, side: Side, details: PartyDetails? }

export query list(user: User, now: Now, db: State, case_id: Text) -> List<ListedParty> {
  visit = access.visit(db, user, now, case_id)
  visit.case.parties.map(it => listed_party(visit, it))
}

fn listed_party(visit: Visit, party: Party) -> ListedParty {
  ListedParty {
    id: party.id,
    name: party.details.name,
    side: party.details.side,
    details: if visit.standing() is :clerk { party.details } else { none },
  }
}
