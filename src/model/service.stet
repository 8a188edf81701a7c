// Works out who must be given a copy of a filing.
import time { Date }
import ./court_case { Case }
import ./party { Party, Side }
import ./person { People, can_sign_in, name_of }
import ./plain

// Who a filing is for.
pub type Audience = everyone | lawyers_only

// The name is copied, so that a list doesn't change when someone is renamed.
pub data Recipient { account_id: Text, name: Text }

// Why a party is left without a recipient.
pub type Flag = no_address | needs_lawyer | lawyer_unreachable | record_corrected

// How one party gets their copy.
pub type Service =
  | through_counsel(List<Recipient>)
  | in_person(Recipient)
  | by_post(address: Text)
  | flagged(Flag)

pub fn Service.account_ids(self) -> List<Text> {
  match self {
    :through_counsel(lawyers) => lawyers.map(it => it.account_id)
    :in_person(them) => [them.account_id]
    :by_post(_) | :flagged(_) => []
  }
}

// This is asked of every line in a case, so it builds no list.
pub fn Service.reaches(self, account_id: Str) -> Bool {
  match self {
    :through_counsel(lawyers) => lawyers.any(it => it.account_id == account_id)
    :in_person(them) => them.account_id == account_id
    :by_post(_) | :flagged(_) => false
  }
}

pub data ServiceLine { key party_id: Text, party_name: Text, side: Side, service: Service }

pub fn service_list(
  case: Case,
  audience: Audience,
  day: Date,
  people: People,
) -> List<ServiceLine> {
  // Every party is listed once, in order, and nobody else is.
  claim result.size == case.parties.size
  claim every i in 0..result.size {
    result[i].party_id == case.parties[i].id
      and result[i].service == service_for(case.parties[i], audience, day, people)
  }

  case.parties.map(it => ServiceLine {
    party_id: it.id,
    party_name: it.details.name,
    side: it.details.side,
    service: service_for(it, audience, day, people),
  })
}

pub fn service_for(client: Party, audience: Audience, day: Date, people: People) -> Service {
  // Those who are served as counsel are the party's lawyers on that day who can sign in: all of
  // them, nobody else, and at least one.
  claim every it in client.appearances {
    if plain.is_in_term(it.term, day) and plain.is_reachable(people, it.lawyer_id) {
      result is :through_counsel(lawyers) and lawyers.any(one => one.account_id == it.lawyer_id)
    }
  }

  claim if result is :through_counsel(lawyers) {
    not lawyers.is_empty() and every it in lawyers {
      plain.acts_for(client, it.account_id, day) and plain.is_reachable(people, it.account_id)
    }
  }

  // A party is never sent a lawyers-only filing, or approached behind their lawyer's back.
  spec may_serve_directly = audience is :everyone and not plain.has_counsel(client, day)
  claim if result is :in_person(them) {
    may_serve_directly
      and client.details.account_id == them.account_id
      and plain.is_reachable(people, them.account_id)
  }

  spec can_use_account =
    client.details.account_id is some(theirs) and plain.is_reachable(people, theirs)
  claim if result is :by_post(to) {
    may_serve_directly and client.details.address == to and not can_use_account
  }

  // A party isn't flagged if they could have been served directly.
  claim if result is :flagged(_) and may_serve_directly {
    client.details.address is none and not can_use_account
  }

  if client.is_represented_on(day) {
    counsel = reachable_counsel(client, day, people)
    return if counsel.is_empty() {
      :flagged(:lawyer_unreachable)
    } else {
      :through_counsel(counsel)
    }
  }

  if audience is :lawyers_only { return :flagged(:needs_lawyer) }
  if client.details.account_id is some(id) and can_sign_in(people, id) {
    return :in_person(Recipient { account_id: id, name: name_of(people, id) })
  }

  if client.details.address is some(address) { :by_post(address) } else { :flagged(:no_address) }
}

// Service is no use to someone who can't open the filing. Whoever is served stands as counsel that
// day, or else as a party, and then the filing is an ordinary one.
pub proof fn recipients_may_read(
  case: Case,
  at: Int,
  audience: Audience,
  day: Date,
  people: People,
  is_clerk: Bool,
) {
  require 0 <= at < case.parties.size
  require plain.no_lawyer_is_a_party(case)  // `State.rules` keeps this true of every saved case.
  claim every id in service_for(case.parties[at], audience, day, people).account_ids() {
    case.standing_of(id, is_clerk, day) is :counsel
      or (case.standing_of(id, is_clerk, day) is :party and audience is :everyone)
  }
}

fn reachable_counsel(client: Party, day: Date, people: People) -> List<Recipient> {
  client.appearances
    .filter(it => it.term.covers(day) and can_sign_in(people, it.lawyer_id))
    .map(it => Recipient { account_id: it.lawyer_id, name: name_of(people, it.lawyer_id) })
}
