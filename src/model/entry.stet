// A filing's entry on the docket: the filing as it was issued, and what the clerks have done since.
// A correction flags a copy without saving its entry, so ask src/copies.stet how one stands now.
import time { Date }
import ./court { Stamp }
import ./filing { Filing }
import ./plain
import ./service { Service, ServiceLine }

pub type Reason = Text
  where not it.is_blank() and it.char_count() <= 500, "Give a reason, in up to 500 characters."

pub type Step = served(Service) | posted | excused(Reason)

pub data FollowUp { party_id: Text, step: Step, made: Stamp, clerk: Text }

// Where one party's copies are posted.
pub data Mailbox { party_id: Text, address: Text }

// `struck_by` is the number of the order or the notice that struck it. The rest grows with the
// number of parties, so it's frozen: no request could afford a copy of it for all of a large case.
pub data Entry {
  filing: Frozen<Filing>,
  follow_ups: Frozen<List<FollowUp>> = Frozen.of([]),
  struck_by: Int? = none,
}

pub fn Entry.add_follow_ups(edit self, added: [FollowUp]) {
  @follow_ups.edit_value(it => it.extend(added))
}

// The accounts that have been served with it.
pub fn Entry.recipients(self) -> Set<Text> {
  claim every id: Text { result.has(id) == plain.was_served_on(self, id) }

  at_first = @filing.service_list.flat_map(line => line.service.account_ids())
  later = @follow_ups.flat_map(it => if it.step is :served(how) { how.account_ids() } else { [] })
  Set.of(at_first + later)
}

pub fn Entry.first_served_on(self, account_id: Str) -> Stamp? {
  if @filing.service_list.any(line => line.service.reaches(account_id)) { return @filing.filed }
  @follow_ups.first_where(it => it.step is :served(how) and how.reaches(account_id))?.made
}

// Whether a printed copy of the response may give this filing's title. Whoever prints it, that copy
// may be handed to anyone in the response's audience.
pub fn Entry.may_be_quoted_by(self, response: Filing) -> Bool {
  @struck_by is none and (@filing.audience is :everyone or response.audience is :lawyers_only)
}

// ## How its copies stood when it was last saved

// Returns the flag or the unposted copy that a clerk had to deal with for this party, if any.
pub fn Entry.outstanding_when_saved(self, line: ServiceLine) -> Service? {
  claim (result is some(:flagged(_))) == plain.has_open_flag(self, line)
  claim (result is some(:by_post(_))) == plain.awaits_post(self, line)
  claim result is none | some(:flagged(_) | :by_post(_))

  (how, _) = try @service_when_saved(line)
  is_posted = @follow_ups.last_where(it => it.party_id == line.party_id)?.step == :posted
  if how is :flagged(_) or (how is :by_post(_) and not is_posted) { how } else { none }
}

// Returns how the party was last served or flagged, and on what day, or none if they've been
// excused since. Nobody is owed a struck filing, so that gives none too.
pub fn Entry.service_when_saved(self, line: ServiceLine) -> (Service, Date)? {
  if @struck_by is not none { return none }
  latest = @follow_ups.last_where(it => it.party_id == line.party_id and it.step is not :posted)
    else return (line.service, @filing.filed.day)
  if latest.step is :served(how) { (how, latest.made.day) } else { none }
}

// Whether the line's latest copy had been posted there, or was waiting to be.
pub fn Entry.was_posted_to_when_saved(self, line: ServiceLine, mailbox: Mailbox) -> Bool {
  claim result == plain.is_served_at(self, line, mailbox)

  line.party_id == mailbox.party_id
    and @service_when_saved(line) is some((:by_post(address), _))
    and address == mailbox.address
}

pub fn Entry.had_work_when_saved(self) -> Bool {
  @filing.service_list.any(line => @outstanding_when_saved(line) is not none)
}
