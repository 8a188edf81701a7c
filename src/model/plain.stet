// What the words in NOTES.md mean, spelled out from the saved fields. Rules and claims are written
// in these, and the code that they judge has helpers of its own. Never have one call the other,
// however alike they look, or one slip would change both.
import time { Date }
import ./court_case { Case }
import ./entry { Entry, FollowUp, Mailbox }
import ./filing { Filing, Signature }
import ./party { Party, Term }
import ./person { People }
import ./service { Audience, Service, ServiceLine }

// ## Who is in a case

pub fn is_in_term(term: Term, day: Date) -> Bool {
  term.starts <= day and not (term.stops is some(stops) and stops <= day)
}

pub fn acts_for(client: Party, account_id: Str, day: Date) -> Bool {
  client.appearances.any(it => it.lawyer_id == account_id and is_in_term(it.term, day))
}

pub fn has_counsel(client: Party, day: Date) -> Bool {
  client.appearances.any(it => is_in_term(it.term, day))
}

pub fn is_party(case: Case, account_id: Str) -> Bool {
  case.parties.any(it => it.details.account_id == account_id)
}

// This is true before they start, and after they've left.
pub fn is_lawyer(case: Case, account_id: Str) -> Bool {
  case.parties.any(client => client.appearances.any(it => it.lawyer_id == account_id))
}

pub fn is_acting(case: Case, account_id: Str, day: Date) -> Bool {
  case.parties.any(client => acts_for(client, account_id, day))
}

pub fn is_named(case: Case, account_id: Str) -> Bool {
  is_party(case, account_id) or is_lawyer(case, account_id)
}

pub fn was_ever_named(case: Case, account_id: Str) -> Bool {
  case.named_before.has(account_id) or is_named(case, account_id)
}

// A change forgets nobody whom the case has named, and makes nobody up.
pub fn remembers(changed: Case, original: Case) -> Bool {
  claim result == every id: Text {
    was_ever_named(changed, id) == (was_ever_named(original, id) or is_named(changed, id))
  }

  changed.named_before.all(id => was_ever_named(original, id) or is_named(changed, id))
    and original.named_before.all(id => was_ever_named(changed, id))
    and original.parties.all(client => {
      (client.details.account_id.map(id => was_ever_named(changed, id)) else true)
        and client.appearances.all(it => was_ever_named(changed, it.lawyer_id))
    })
}

pub fn no_lawyer_is_a_party(case: Case) -> Bool {
  case.parties.all(client => client.appearances.all(it => not is_party(case, it.lawyer_id)))
}

pub fn share_a_day(a: Term, b: Term) -> Bool {
  claim result == any day: Date { is_in_term(a, day) and is_in_term(b, day) }

  [a.starts, b.starts].any(day => is_in_term(a, day) and is_in_term(b, day))
}

// No lawyer is on record twice for this party on any day.
pub fn has_no_overlap(client: Party) -> Bool {
  all = client.appearances
  every i in 0..all.size {
    every j in 0..i {
      all[i].lawyer_id != all[j].lawyer_id or not share_a_day(all[i].term, all[j].term)
    }
  }
}

pub fn party_in(case: Case, party_id: Str) -> Party? {
  case.parties.first_where(it => it.id == party_id)
}

pub fn is_reachable(people: People, account_id: Str) -> Bool {
  people.get(account_id) is some(it) and not (it.is_invited or it.is_disabled)
}

// ## Filing

pub fn may_file(case: Case, account_id: Str, party_id: Str, audience: Audience, day: Date) -> Bool {
  client = party_in(case, party_id) else return false
  is_for_self = client.details.account_id == account_id and not has_counsel(client, day)
  not case.is_closed
    and (acts_for(client, account_id, day) or is_for_self)
    and (audience is :everyone or not is_party(case, account_id))
}

// `lawyer_id` is none for the party themselves.
pub fn spoke_for(case: Case, party_id: Str, lawyer_id: Text?, day: Date) -> Bool {
  client = party_in(case, party_id) else return false
  if lawyer_id is some(id) { acts_for(client, id, day) } else { not has_counsel(client, day) }
}

pub fn may_take_paper(
  case: Case,
  party_id: Str,
  lawyer_id: Text?,
  received: Date,
  audience: Audience,
  today: Date,
) -> Bool {
  not case.is_closed
    and Int(today.day_number()) - 30 <= received.day_number() <= today.day_number()
    and spoke_for(case, party_id, lawyer_id, received)
    and (audience is :everyone or lawyer_id is not none)
}

// The names are those that the party and the signer have on the record.
pub fn has_true_names(signed: Signature, case: Case, people: People) -> Bool {
  client = party_in(case, signed.party_id) else return false
  signer_name: Text = if signed.lawyer_id is some(id) {
    people.get(id)?.profile.name else ""
  } else {
    client.details.name
  }

  signed.party_name == client.details.name and signed.signer_name == signer_name
}

// ## Striking

pub fn is_struck(found: Entry) -> Bool { found.struck_by is not none }

// It's an order or a notice for everyone that says so, and every party is on its list.
pub fn can_strike(striker: Filing, number: Int, case: Case) -> Bool {
  striker.kind is :court(it)
    and it.strikes == number
    and striker.audience is :everyone
    and case.parties.all(client => striker.service_list.any(line => line.party_id == client.id))
}

// ## Reading

pub fn goes_to(how: Service, account_id: Str) -> Bool {
  (how is :through_counsel(lawyers) and lawyers.any(it => it.account_id == account_id))
    or (how is :in_person(them) and them.account_id == account_id)
}

pub fn was_served_on(found: Entry, account_id: Str) -> Bool {
  found.filing.service_list.any(line => goes_to(line.service, account_id))
    or found.follow_ups.any(it => it.step is :served(how) and goes_to(how, account_id))
}

// The table in NOTES.md, under "Who may see and do what".
pub fn may_read(case: Case, found: Entry, account_id: Str, is_clerk: Bool, day: Date) -> Bool {
  if is_struck(found) { return is_clerk and not was_ever_named(case, account_id) }
  is_ordinary = found.filing.audience is :everyone
  if is_party(case, account_id) { return is_ordinary }
  if is_acting(case, account_id, day) { return true }
  if is_lawyer(case, account_id) { return is_ordinary and was_served_on(found, account_id) }
  is_clerk and not was_ever_named(case, account_id)
}

// ## Flags and post
// A struck filing has neither, and no copy of it is ever astray. These go by the entry alone, so a
// claim also has to ask `State.astray` whether a correction has flagged the copy since.

spec fn settles(it: FollowUp, party_id: Str) -> Bool {
  it.party_id == party_id
    and (it.step is :excused(_) or (it.step is :served(how) and how is not :flagged(_)))
}

// The party was flagged, on the list or below it, and has been neither served nor excused since.
pub spec fn has_open_flag(found: Entry, line: ServiceLine) -> Bool {
  if is_struck(found) { return false }
  later = found.follow_ups
  (line.service is :flagged(_) and every it in later { not settles(it, line.party_id) })
    or any i in 0..later.size {
      later[i].party_id == line.party_id
        and later[i].step is :served(:flagged(_))
        and every j in i + 1..later.size { not settles(later[j], line.party_id) }
    }
}

// The last thing recorded for the party is that they're to be served by post.
pub fn awaits_post(found: Entry, line: ServiceLine) -> Bool {
  if is_struck(found) { return false }
  match found.follow_ups.last_where(it => it.party_id == line.party_id) {
    some(last) => last.step is :served(:by_post(_))
    none => line.service is :by_post(_)
  }
}

// The party's latest service is by post to this address, whether or not it has been posted yet, and
// they haven't been excused since.
pub fn is_served_at(found: Entry, line: ServiceLine, mailbox: Mailbox) -> Bool {
  if is_struck(found) or line.party_id != mailbox.party_id { return false }
  match found.follow_ups.last_where(it => it.party_id == line.party_id and it.step is not :posted) {
    some(last) => last.step is :served(:by_post(to)) and to == mailbox.address
    none => line.service is :by_post(to) and to == mailbox.address
  }
}

// ## Corrections

// The record shows that the party's latest copy went to the wrong person, and its entry has no
// flag for that.
pub fn has_stray_copy(found: Entry, line: ServiceLine, case: Case) -> Bool {
  if is_struck(found) { return false }
  client = party_in(case, line.party_id) else return false
  match found.follow_ups.last_where(it => it.party_id == line.party_id and it.step is not :posted) {
    some(last) => last.step is :served(how) and is_misdirected(how, client, last.made.day)
    none => is_misdirected(line.service, client, found.filing.filed.day)
  }
}

// `wrong` is an address that a clerk has just said was wrong.
pub fn needs_new_flag(found: Entry, line: ServiceLine, case: Case, wrong: Mailbox?) -> Bool {
  has_stray_copy(found, line, case)
    or (wrong is some(mailbox) and is_served_at(found, line, mailbox))
}

// On a lawyer's first day, it's right to have served either them or their client.
pub fn is_misdirected(how: Service, client: Party, day: Date) -> Bool {
  surely_had_counsel =
    client.appearances.any(it => it.term.starts < day and is_in_term(it.term, day))
  match how {
    :through_counsel(_) => client.appearances.all(it => {
      not (goes_to(how, it.lawyer_id) and is_in_term(it.term, day))
    })
    :in_person(them) => surely_had_counsel or client.details.account_id != them.account_id
    :by_post(_) => surely_had_counsel
    :flagged(_) => false
  }
}
