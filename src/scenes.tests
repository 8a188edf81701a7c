// What the scenes share: short ways to record things in a case and to read them back, and some
// cases to start from. They get their users from account.tests and people.tests.
import calls { Edit, ExportCall, Seen }
import test_tabs { BrowserTab }
import time { Date }
import server/scenarios { Checkpoint, TestClient, wait }
import ./account { signed_in }
import ./cases { Caption }
import ./clerk_filings { CourtKind, NewCourtFiling, NewPaper }
import ./copies { Pile }
import ./counsel { AppearanceId, Appointment }
import ./court_settings { Settings }
import ./desk { Counts, Row }
import ./docket
import ./filings { Audience, NewFiling }
import ./follow_ups { Task }
import ./inbox
import ./model/filing { Title }
import ./model/party { Address, Term, march_term }
import ./model/person { Name, Profile }
import ./model/service { Service, ServiceLine }
import ./parties { AddressChange, PartyDetails }
import ./people { invited }
import ./roster

pub data Suit { clerk: TestClient, id: Text }

pub fn new_suit(number: Str = "27-CV-1") -> Suit {
  clerk = signed_in("admin")
  id = clerk.send(Server.cases.open(Caption { number, title: "Pat v. Dee" }))
  Suit { clerk, id }
}

pub fn Suit.tab_for(self, person: TestClient, section: Str = "docket") -> BrowserTab {
  person.open_tab("/cases/{@id}?section={section}")
}

pub fn move_court(chief: TestClient, zone: Str) {
  was = chief.send(Server.court_settings.current()).settings
  _ = chief.send(Server.court_settings.update(Edit.of(was, Settings { ..was, zone })))
}

// ## Parties

// Returns the new party's id.
pub fn Suit.add_party(self, name: Name, account_id: Text? = none) -> Text {
  @clerk.send(Server.parties.add(@id, PartyDetails { name, side: :defendant, account_id }))
}

// A party who has an account.
pub data Litigant { client: TestClient, account_id: Text, party_id: Text }

pub fn Suit.add_litigant(self, name: Name) -> Litigant {
  (client, account_id) = invited(name)
  Litigant { client, account_id, party_id: @add_party(name, account_id) }
}

pub fn Suit.details_of(self, party_id: Str) -> PartyDetails {
  listed = @clerk.send(Server.roster.list(@id))
  listed.first_where(it => it.id == party_id)?.details else panic("that party isn't listed")
}

pub fn Suit.set_address(self, party_id: Str, address: Str, why: AddressChange? = none) {
  was = @details_of(party_id)
  change = Edit.of(was, PartyDetails { ..was, address: Address.of(address) })
  _ = @clerk.send(Server.parties.update(@id, party_id, change, why))
}

pub fn Suit.set_account(self, party_id: Str, account_id: Text?) {
  was = @details_of(party_id)
  change = Edit.of(was, PartyDetails { ..was, account_id })
  _ = @clerk.send(Server.parties.update(@id, party_id, change, none))
}

// ## Lawyers

pub data Lawyer { client: TestClient, id: Text }

pub fn enrolled(name: Name) -> Lawyer {
  (client, id) = invited(name)
  change = Edit.of(Profile { name }, Profile { name, bar_number: "1" })
  _ = signed_in("admin").send(Server.people.update(id, change))
  Lawyer { client, id }
}

// A scene starts on March 1, so by default the lawyer is acting at once.
pub fn Suit.appoint(
  self,
  lawyer: Lawyer,
  party_id: Str,
  term: Term = march_term(1),
) -> AppearanceId {
  @clerk.send(Server.counsel.appoint(@id, party_id, Appointment { lawyer_id: lawyer.id, term }))
}

pub fn Suit.set_term(self, which: AppearanceId, term: Term) {
  lawyers = @clerk.send(Server.roster.list(@id)).flat_map(it => it.lawyers)
  was = lawyers.first_where(it => it.appearance_id == which.id)?.term else panic("not listed")
  _ = @clerk.send(Server.counsel.change_dates(which, Edit.of(was, term)))
}

// ## Filings

// Someone who is refused a preview still gets a call, so that a scene can try it.
pub fn Suit.filing_call(
  self,
  filer: TestClient,
  party_id: Str,
  audience: Audience,
  title: Title = "Motion",
  responds_to: Int? = none,
) -> ExportCall<Int> {
  preview = filer.send(Server.filings.preview(@id, audience)) catch _ { [] }
  new = NewFiling { party_id, responds_to, audience, title, text: "The text of {title}." }
  Server.filings.enter(@id, Seen.of(preview), new)
}

pub fn Suit.file(
  self,
  filer: TestClient,
  party_id: Str,
  audience: Audience = :everyone,
  title: Title = "Motion",
  responds_to: Int? = none,
) -> Int {
  filer.send(@filing_call(filer, party_id, audience, title, responds_to))
}

fn Suit.clerks_list(self, audience: Audience) -> Seen<List<ServiceLine>> {
  Seen.of(@clerk.send(Server.clerk_filings.preview(@id, audience)) catch _ { [] })
}

// Returns the call that enters an order or a notice, with the list that the suit's clerk sees now.
pub fn Suit.court_call(
  self,
  kind: CourtKind,
  audience: Audience = :everyone,
  title: Title = "Ruling",
  strikes: Int? = none,
  responds_to: Int? = none,
) -> ExportCall<Int> {
  new = NewCourtFiling { kind, strikes, responds_to, audience, title, text: "The text of {title}." }
  Server.clerk_filings.enter_for_court(@id, @clerks_list(audience), new)
}

// The same for a paper. `lawyer_id` is none if the party signed it.
pub fn Suit.paper_call(
  self,
  party_id: Str,
  lawyer_id: Text?,
  received: Date,
  audience: Audience = :everyone,
  title: Title = "Answer",
  responds_to: Int? = none,
) -> ExportCall<Int> {
  new = NewPaper {
    party_id,
    lawyer_id,
    received,
    responds_to,
    audience,
    title,
    text: "The text of {title}.",
  }

  Server.clerk_filings.enter_paper(@id, @clerks_list(audience), new)
}

pub fn fill_in_document(tab: BrowserTab) {
  tab.type("Title", "Ruling")
  tab.type("Text", "So ordered.")
  tab.click("Everyone in the case")
}

// ## What people are shown and sent

pub fn Suit.titles_for(self, reader: TestClient) -> List<Text> {
  reader.send(Server.docket.list(@id)).map(row => row.title else "(withheld)")
}

pub fn list_of(suit: Suit, number: Int) -> List<Service> {
  suit.clerk.send(Server.docket.one(suit.id, number)).filing.service_list.map(it => it.service)
}

pub fn inbox_of(person: TestClient) -> List<Int> {
  person.send(Server.inbox.list()).map(it => it.number)
}

pub fn history_of(suit: Suit) -> List<Text> {
  suit.clerk.send(Server.cases.history(suit.id)).map(it => it.summary)
}

pub fn mail_counts(since: Checkpoint, names: [Str]) -> List<Int> {
  wait(30s)
  names.map(name => Int(since.outgoing_calls("MAIL {name}@example.com").size))
}

// ## The desk

// Gives the rows on every page of one pile.
pub fn rows_in(clerk: TestClient, pile: Pile, search: Str = "") -> List<Row> {
  first = clerk.send(Server.follow_ups.waiting(pile, search, 1))
  var rows = first.rows
  for page in 2..=first.page_count {
    rows += clerk.send(Server.follow_ups.waiting(pile, search, page)).rows
  }

  expect rows.size == first.total
  rows
}

// Gives both piles, by filing and then in the order of its list, which is that of the parties' ids.
pub fn desk_rows(clerk: TestClient) -> List<Row> {
  (flags, post) = (rows_in(clerk, :flags), rows_in(clerk, :post))
  expect clerk.send(Server.follow_ups.count()) == Counts { flags: flags.size, post: post.size }
  (flags + post).sorted_by(it => (it.task.case_id[..], it.task.number, it.task.party_id[..]))
}

pub fn open_tasks(suit: Suit) -> List<Task> { desk_rows(suit.clerk).map(it => it.task) }

pub fn first_task(suit: Suit) -> Seen<Task> { Seen.of(open_tasks(suit)[0]) }

// Gives the filing's number and the party's id for each task.
pub fn parties_on_desk(suit: Suit) -> List<(Int, Text)> {
  open_tasks(suit).map(it => (it.number, it.party_id))
}

// Gives the filing's number, and the flag or the address to post to, for each task.
pub fn copies_on_desk(suit: Suit) -> List<(Int, Service)> {
  open_tasks(suit).map(it => (it.number, it.outstanding))
}

// ## Cases to start from

// Returns a case with a party who has no account, that party's lawyer Lee, and the party's id.
pub fn lees_suit() -> (Suit, Lawyer, Text) {
  (suit, lee) = (new_suit(), enrolled("lee"))
  acme = suit.add_party("Acme")
  _ = suit.appoint(lee, acme)
  (suit, lee, acme)
}

// Returns a case with Pat, their lawyer Lee, and Dee, who has no lawyer.
pub fn contested_suit() -> (Suit, Litigant, Lawyer, Litigant) {
  suit = new_suit()
  (pat, lee, dee) = (suit.add_litigant("pat"), enrolled("lee"), suit.add_litigant("dee"))
  _ = suit.appoint(lee, pat.party_id)
  (suit, pat, lee, dee)
}

// Lee has acted for Pat since March 1. Bo has only an address, and Cam only an account.
pub data Cast { suit: Suit, nell_id: Text, pat: Litigant, lee: Lawyer, bo: Text, cam: Litigant }

// It's then March 10, and the suit's clerk is Nell.
pub fn on_march_10() -> Cast {
  wait(216h)
  (nell, nell_id) = invited("nell", :clerk)
  suit = Suit { ..new_suit(), clerk: nell }
  (pat, bo, cam) = (suit.add_litigant("pat"), suit.add_party("Bo"), suit.add_litigant("cam"))
  lee = enrolled("lee")
  suit.set_address(bo, "1 Quay St")
  _ = suit.appoint(lee, pat.party_id)
  Cast { suit, nell_id, pat, lee, bo, cam }
}

pub data Motion {
  suit: Suit,
  bo: Text,
  cam: Litigant,
  max: Lawyer,
  maxs_entry: AppearanceId,
  rog: TestClient,
  rog_id: Text,
}

// This goes on from `on_march_10`. Max has acted for Cam since March 1, and Rog is another clerk.
// Lee has just entered filing 1, for everyone, so Bo's copy waits to be posted.
pub fn after_lees_motion() -> Motion {
  Cast { suit, pat, lee, bo, cam, .. } = on_march_10()
  (max, (rog, rog_id)) = (enrolled("max"), invited("rog", :clerk))
  maxs_entry = suit.appoint(max, cam.party_id)
  _ = suit.file(lee.client, pat.party_id)
  Motion { suit, bo, cam, max, maxs_entry, rog, rog_id }
}
