// Plays random days at the court on the real server, and on a small model that's written from
// NOTES.md and calls none of the server's code. After each step they have to agree on what everyone
// can read, what's in their inbox, what they've been mailed, every list, and the clerks' desks.
import calls { ExportCall, Seen }
import random
import server/scenarios { Checkpoint, TestClient, checkpoint, kill, start, wait }
import ./account { signed_in }
import ./cases
import ./counsel { AppearanceId }
import ./docket
import ./filings
import ./follow_ups
import ./inbox
import ./main { play }
import ./model/filing { Reference }
import ./model/party { march, march_term }
import ./model/service { Service }
import ./parties { AddressChange }
import ./people
import ./scenes { Lawyer, Suit, desk_rows, enrolled, new_suit, open_tasks }

// ## The model

type Who = pat | lee | max
type Client = pat | acme  // Pat's account may be linked, and Acme may have an address.

// Days are those of March. A term with no end stops on the 31st, which no scene reaches.
data Spell { which: AppearanceId, client: Client, lawyer: Who, starts: Int, stops: Int }

type Route = accounts(List<Who>) | post(address: Text) | flag

// What was last done for one party.
data Delivery { route: Route, day: Int, is_done: Bool = false, is_excused: Bool = false }

data Paper {
  filer: Who?,  // This is none if a clerk entered it.
  is_secret: Bool,
  issued: List<Route>,
  latest: List<Delivery>,
  served_on: List<Who>,
  responds_to: Int?,
  struck_by: Int? = none,
}

data Model {
  today: Int = 1,
  spells: List<Spell> = [],
  papers: List<Paper> = [],
  disabled: Set<Who> = Set(),
  clerks: Set<Who> = Set(),
  ever_named: Set<Who> = Set.of([Who.pat]),
  is_pat_linked: Bool = true,
  address: Text = "",            // Acme's, if it isn't blank.
  mails: List<(Who, Int)> = [],  // To whom, and about which filing.
}

// Each act of service mails a person once, however many parties they stand for, unless they filed
// it.
fn Model.mail(edit self, number: Int, served: [Who]) {
  for who in Who.all {
    if served.has(who) and who != @papers[number - 1].filer { @mails.push((who, number)) }
  }
}

fn Model.names(self, who: Who) -> Bool {
  if who is :pat { @is_pat_linked } else { @spells.any(it => it.lawyer == who) }
}

fn Model.is_neutral_clerk(self, who: Who) -> Bool { @clerks.has(who) and not @ever_named.has(who) }

fn Model.counsel_for(self, client: Client) -> List<Who> {
  @spells.filter(it => it.client == client and it.starts <= @today < it.stops).map(it => it.lawyer)
}

fn Model.route_to(self, client: Client, is_secret: Bool) -> Route {
  lawyers = @counsel_for(client)
  if lawyers.is_empty() and is_secret { return :flag }
  if lawyers.is_empty() and client is :acme {
    return if @address.is_empty() { :flag } else { :post(@address) }
  }

  wanted: List<Who> = if lawyers.is_empty() { [:pat] } else { lawyers }
  reached = wanted.filter(it => @names(it) and not @disabled.has(it))
  if reached.is_empty() { :flag } else { :accounts(reached) }
}

fn Route.accounts_in(self) -> List<Who> {
  if self is :accounts(all) { all } else { [] }
}

fn Model.issue(edit self, filer: Who?, is_secret: Bool, responds_to: Int?) {
  issued = Client.all.map(it => @route_to(it, is_secret))
  served_on = issued.flat_map(it => it.accounts_in())
  latest = issued.map(route => Delivery { route, day: @today })
  @papers.push(Paper { filer, is_secret, issued, latest, served_on, responds_to })
  @mail(@papers.size, served_on)
}

fn Model.may_file(self, filer: Who, client: Client, is_secret: Bool) -> Bool {
  if filer is not :pat { return @counsel_for(client).has(filer) }
  client is :pat and @is_pat_linked and @counsel_for(:pat).is_empty() and not is_secret
}

fn Model.may_respond_to(self, number: Int?) -> Bool {
  number.map(it => 1 <= it <= @papers.size) else true
}

// Gives what a filing responds to, with the title that's on this reader's docket, if any.
fn Model.reference_in(self, number: Int, docket: [(Int, Text?)]) -> Reference? {
  earlier = try @papers[number - 1].responds_to
  Reference { number: earlier, title: docket.first_where(it => it.0 == earlier)?.1 }
}

// Gives the numbers and titles that they see, or none if they can't see the case.
fn Model.docket_for(self, reader: Who) -> List<(Int, Text?)>? {
  if not (@names(reader) or @is_neutral_clerk(reader)) { return none }
  reads_all = @is_neutral_clerk(reader) or Client.all.any(it => @counsel_for(it).has(reader))
  var rows = List<(Int, Text?)>()
  for i, paper in @papers {
    if not (reader is :pat or reads_all or paper.served_on.has(reader)) { continue }
    is_shut = (paper.is_secret and not reads_all)
      or (paper.struck_by is not none and not @is_neutral_clerk(reader))
    rows.push((i + 1, if is_shut { none } else { "No. {i + 1}" }))
  }

  rows
}

fn Model.desk(self) -> List<(Int, Client, Route)> {
  var tasks = List<(Int, Client, Route)>()
  for i, paper in @papers {
    if paper.struck_by is not none { continue }
    for client in Client.all {
      last = paper.latest[Int(client)]
      if last.route is :post(_) | :flag and not last.is_done {
        tasks.push((i + 1, client, last.route))
      }
    }
  }

  tasks
}

fn Model.flag_stray_copies(edit self) {
  for edit paper in @papers {
    if paper.struck_by is not none { continue }
    for client in Client.all {
      edit last = paper.latest[Int(client)]
      if last.is_excused or last.route is :flag { continue }
      spells = @spells.filter(it => it.client == client)
      is_right = if last.route is :post(_) or last.route.accounts_in().has(:pat) {
        (last.route is :post(_) or @is_pat_linked)
          and not spells.any(it => it.starts < last.day < it.stops)
      } else {
        spells.any(
          it => last.route.accounts_in().has(it.lawyer) and it.starts <= last.day < it.stops
        )
      }

      if not is_right { last = Delivery { route: :flag, day: @today } }
    }
  }
}

// ## Taking each step on both

data World {
  suit: Suit,
  clients: List<TestClient>,
  ids: List<Text>,
  party_ids: List<Text>,
  since: Checkpoint,
  model: Model = Model {},
  responds_to: Int? = none,  // What this step's filings respond to, which may not exist.
}

fn new_world() -> World {
  suit = new_suit()
  (pat, lee, max) = (suit.add_litigant("pat"), enrolled("lee"), enrolled("max"))
  World {
    party_ids: [pat.party_id, suit.add_party("Acme")],
    suit,
    clients: [pat.client, lee.client, max.client],
    ids: [pat.account_id, lee.id, max.id],
    since: checkpoint(),
  }
}

// Records a new term, or new dates for the one `at` that position.
fn World.record(edit self, client: Client, lawyer: Who, starts: Int, stops: Int, at: Int? = none) {
  term = march_term(starts, if stops == 31 { none } else { stops })
  others = @model.spells.filter(it => it.which != at.map(i => @model.spells[i].which))
  overlaps = others.any(it => {
    it.client == client and it.lawyer == lawyer and max(it.starts, starts) < min(it.stops, stops)
  })

  {
    if at is some(i) {
      @suit.set_term(@model.spells[i].which, term)
      @model.spells[i] = Spell { ..@model.spells[i], starts, stops }
    } else {
      them = Lawyer { client: @clients[Int(lawyer)], id: @ids[Int(lawyer)] }
      which = @suit.appoint(them, @party_ids[Int(client)], term)
      @model.spells.push(Spell { which, client, lawyer, starts, stops })
    }
  } catch e {
    expect overlaps and e.message.contains("already represents")
    return
  }

  expect not overlaps
  @model.ever_named.add(lawyer)
  @model.flag_stray_copies()
}

fn World.strike(edit self, at: Int) {
  Spell { which, starts, stops, .. } = @model.spells.remove(at)
  seen = Seen.of(march_term(starts, if stops == 31 { none } else { stops }))
  @suit.clerk.send(Server.counsel.strike(which, seen))
  @model.flag_stray_copies()
}

fn World.file(edit self, filer: Who, client: Client, is_secret: Bool) {
  number = @model.papers.size + 1
  audience = audience_for(is_secret)
  reply = @clients[Int(filer)].post_call(
    @suit.filing_call(
      @clients[Int(filer)],
      @party_ids[Int(client)],
      audience,
      "No. {number}",
      @responds_to,
    )
  )

  is_allowed = @model.may_file(filer, client, is_secret) and not @model.disabled.has(filer)
  if not is_allowed {
    expect reply.status() is 401 | 403 | 404
    return
  }

  is_valid = @model.may_respond_to(@responds_to)
  expect reply.status() == if is_valid { 200 } else { 400 }
  if is_valid { @model.issue(filer, is_secret, @responds_to) }
}

// Has `by` send a clerk's call, or else the suit's own clerk, and returns whether it's entered.
fn World.enter(
  edit self,
  by: Who?,
  call: ExportCall<Int>,
  is_secret: Bool,
  is_valid: Bool,
) -> Bool {
  reply = (by.map(who => @clients[Int(who)]) else @suit.clerk).post_call(call)
  if by is some(who) and (@model.disabled.has(who) or not @model.is_neutral_clerk(who)) {
    expect reply.status() == if @model.disabled.has(who) { 401 } else { 403 }
    return false
  }

  is_entered = is_valid and @model.may_respond_to(@responds_to)
  expect reply.status() == if is_entered { 200 } else { 400 }
  if is_entered { @model.issue(none, is_secret, @responds_to) }
  is_entered
}

fn World.enter_order(edit self, by: Who?, is_secret: Bool, strikes: Int?) {
  number = @model.papers.size + 1
  call = @suit.court_call(
    if number % 2 == 0 { :notice } else { :order("Amari") },
    audience_for(is_secret),
    "No. {number}",
    strikes,
    @responds_to,
  )
  target = strikes else {
    _ = @enter(by, call, is_secret, is_valid: true)
    return
  }

  is_valid = not is_secret and target < number and @model.papers[target - 1].struck_by is none
  if @enter(by, call, is_secret, is_valid) { @model.papers[target - 1].struck_by = number }
}

// The `signer` is a lawyer, or none for the party.
fn World.enter_paper(edit self, by: Who?, client: Client, signer: Who?, day: Int, is_secret: Bool) {
  (party_id, lawyer_id) = (@party_ids[Int(client)], signer.map(who => @ids[Int(who)]))
  call = @suit.paper_call(
    party_id,
    lawyer_id,
    march(day),
    audience_for(is_secret),
    "No. {@model.papers.size + 1}",
    @responds_to,
  )
  acting = @model.spells.filter(it => it.client == client and it.starts <= day < it.stops)
  may_sign = if signer is some(who) {
    acting.any(it => it.lawyer == who)
  } else {
    acting.is_empty() and not is_secret
  }

  _ = @enter(by, call, is_secret, is_valid: may_sign and day <= @model.today)
}

fn audience_for(is_secret: Bool) -> filings.Audience {
  if is_secret { :lawyers_only } else { :everyone }
}

type Remedy = serve | post | excuse

fn World.follow_up(edit self, at: Int, remedy: Remedy) {
  (number, client, waiting) = @model.desk()[at]
  now = @model.route_to(client, @model.papers[number - 1].is_secret)
  seen = Seen.of(open_tasks(@suit)[at])
  (call, is_allowed) = match remedy {
    :serve => (Server.follow_ups.serve(seen), now is not :flag and now != waiting)
    :post => (Server.follow_ups.mark_posted(seen), waiting is :post(_))
    :excuse => (Server.follow_ups.excuse(seen, "Ruled."), true)
  }

  if not is_allowed {
    expect @suit.clerk.send(call) fails e and e.kind is :invalid
    return
  }

  @suit.clerk.send(call)
  if remedy is :serve { @model.mail(number, now.accounts_in()) }
  day = @model.today
  edit paper = @model.papers[number - 1]
  if remedy is :serve { paper.served_on += now.accounts_in() }
  edit last = paper.latest[Int(client)]
  last = match remedy {
    :serve => Delivery { route: now, day }
    :post => Delivery { ..last, is_done: true }
    :excuse => Delivery { ..last, is_done: true, is_excused: true }
  }
}

fn World.set_disabled(edit self, who: Who, is_disabled: Bool) {
  @suit.clerk.send(Server.people.set_disabled(@ids[Int(who)], is_disabled))
  if is_disabled {
    _ = @model.disabled.add(who)
  } else {
    _ = @model.disabled.swap_remove(who)
    @clients[Int(who)] = signed_in(who.name)
  }
}

fn World.set_clerk(edit self, who: Who, is_clerk: Bool) {
  @suit.clerk.send(Server.people.set_role(@ids[Int(who)], if is_clerk { :clerk } else { :member }))
  if is_clerk { @model.clerks.add(who) } else { @model.clerks.swap_remove(who) }
}

fn World.link_pat(edit self, is_linked: Bool) {
  account_id: Text? = if is_linked { @ids[Int(Who.pat)] } else { none }
  @suit.set_account(@party_ids[Int(Client.pat)], account_id)
  @model.is_pat_linked = is_linked
  @model.flag_stray_copies()
}

fn World.change_address(edit self, edit rng: random.Rng) {
  address = ["1 Quay St", "7 Quay St", ""][rng.below(3)]
  why = AddressChange.all.get(rng.below(3)).map(it => copy it)
  acme = Int(Client.acme)
  left_behind = @model.papers.map(it => {
    last = it.latest[acme]
    address != @model.address
      and last.route == :post(@model.address)
      and not last.is_excused
      and it.struck_by is none
  })

  if why is none and left_behind.has(true) {
    expect @suit.set_address(@party_ids[acme], address) fails e and e.kind is :invalid
    return
  }

  @suit.set_address(@party_ids[acme], address, why)
  @model.address = address
  for i, is_left in left_behind {
    if is_left and why is some(:was_wrong) {
      @model.papers[i].latest[acme] = Delivery { route: :flag, day: @model.today }
    }
  }
}

fn World.choose_what_to_answer(edit self, edit rng: random.Rng) {
  size = @model.papers.size
  @responds_to = match rng.below(20) {
    0 => [0, size + 1][rng.below(2)]
    1..=12 if size > 0 => 1 + rng.below(size)
    else => none
  }
}

fn World.take_a_step(edit self, edit rng: random.Rng) {
  (who, client) = (Who.all[rng.below(3)], Client.all[rng.below(2)])
  starts = max(1, @model.today + 1 - rng.below(4))
  stops = if rng.below(2) == 0 { 31 } else { starts + rng.below(4) }
  (spells, tasks) = (@model.spells.size, @model.desk().size)
  match rng.below(24) {
    0..=2 => @record(client, Who.all[1 + rng.below(2)], starts, stops)
    3..=4 if spells > 0 => {
      at = rng.below(spells)
      @record(@model.spells[at].client, @model.spells[at].lawyer, starts, stops, at)
    }
    5 if spells > 0 => @strike(rng.below(spells))
    6..=9 if tasks > 0 => @follow_up(rng.below(tasks), Remedy.all[rng.below(5) % 3])
    10..=12 if @model.today < 20 => {
      wait(24h)
      @model.today += 1
    }
    13 => @set_disabled(who, not @model.disabled.has(who))
    14 => {
      @change_address(edit rng)
      kill()
      start([])
    }
    15..=17 => @set_clerk(who, not @model.clerks.has(who))
    18 => @link_pat(not @model.is_pat_linked)
    else => for filer in Who.all { @file(filer, client, rng.below(2) == 0) }
  }
}

// Few of the steps above post a copy, or change its address afterwards.
fn World.take_a_postal_step(edit self, edit rng: random.Rng) {
  tasks = @model.desk().size
  match rng.below(10) {
    0..=2 => @change_address(edit rng)
    3..=5 if tasks > 0 => @follow_up(rng.below(tasks), Remedy.all[rng.below(5) % 3])
    6 => @take_a_step(edit rng)
    else => @file(:pat, :pat, is_secret: false)
  }
}

// These add what a clerk enters. Now and then, someone who may not be a clerk tries it.
fn World.take_a_clerical_step(edit self, edit rng: random.Rng) {
  by: Who? = if rng.below(4) == 0 { Who.all[rng.below(3)] } else { none }
  (client, is_secret) = (Client.all[rng.below(2)], rng.below(4) == 0)
  match rng.below(12) {
    0 => @enter_order(by, is_secret, strikes: none)
    1..=2 => @enter_order(by, is_secret, strikes: 1 + rng.below(@model.papers.size + 1))
    3..=4 => {
      signer: Who? = if rng.below(3) == 0 { none } else { Who.all[1 + rng.below(2)] }
      @enter_paper(by, client, signer, max(1, @model.today + 1 - rng.below(5)), is_secret)
    }
    5 => @change_address(edit rng)
    else => @take_a_step(edit rng)
  }
}

// ## Comparing them

fn World.route_of(self, how: Service) -> Route {
  match how {
    :through_counsel(lawyers) => :accounts(lawyers.map(it => @who_is(it.account_id)))
    :in_person(them) => :accounts([@who_is(them.account_id)])
    :by_post(address) => :post(address)
    :flagged(_) => :flag
  }
}

fn World.who_is(self, id: Str) -> Who { Who.all[@ids.find(id) else panic("that's nobody")] }

// Gives the number of the filing that each of their mails links to.
fn World.mailed_to(self, who: Who) -> List<Int> {
  @since.outgoing_calls("MAIL {who.name}@example.com").map(mail => {
    mail.body.cut_text("/filings/").1?.trim().to_int() else panic("that mail has no such link")
  })
}

fn World.expect_clerks_powers(self, clerk: TestClient, is_neutral: Bool) {
  expect desk_rows(clerk).size == if is_neutral { @model.desk().size } else { 0 }

  // These would change nothing, since the case is open and each account stays as it is.
  expect clerk.post_call(Server.cases.set_closed(@suit.id, false)).status()
    == if is_neutral { 200 } else { 403 }
  for who in Who.all.filter(it => not @model.clerks.has(it)) {
    keeping = Server.people.set_disabled(@ids[Int(who)], @model.disabled.has(who))
    expect clerk.post_call(keeping).status()
      == if is_neutral or not @model.names(who) { 200 } else { 403 }
  }
}

// The page lists just the responses that are on this reader's docket, with the same titles.
fn World.expect_responses(self, reader: TestClient, number: Int, docket: [(Int, Text?)]) {
  if not docket.any(it => it.0 == number) { return }
  shown = reader.send(Server.docket.one(@suit.id, number))
  expect shown.responds_to == @model.reference_in(number, docket)
  expect shown.responses.map(it => (it.number, it.title))
    == docket.filter(it => @model.papers[it.0 - 1].responds_to == number)
}

fn World.expect_agreement(self) {
  wait(5s)  // The mail goes out meanwhile.
  for reader in Who.all {
    expect @mailed_to(reader).sorted()
      == @model.mails.filter(it => it.0 == reader).map(it => it.1).sorted()
    if @model.disabled.has(reader) { continue }
    (them, rows) = (@clients[Int(reader)], @model.docket_for(reader))
    if rows is some(expected) {
      listed = them.send(Server.docket.list(@suit.id))
      expect listed.map(it => (it.number, it.title)) == expected
      expect listed.all(it => it.responds_to == @model.reference_in(it.number, expected))
      if @responds_to is some(number) { @expect_responses(them, number, expected) }
    } else {
      expect them.send(Server.docket.list(@suit.id)) fails e and e.kind is :not_found
    }

    expect them.send(Server.cases.list()).size == if rows is none { 0 } else { 1 }
    if @model.clerks.has(reader) { @expect_clerks_powers(them, @model.is_neutral_clerk(reader)) }

    copies = (rows else []).filter(((number, _)) => {
      @model.papers[number - 1].served_on.has(reader) and @model.papers[number - 1].filer != reader
    })

    served = them.send(Server.inbox.list())
    expect served.map(it => (it.number, it.title)).sorted_by(it => it.0) == copies
    expect served.all(it => it.responds_to == @model.reference_in(it.number, rows else []))
  }

  expect @suit.clerk.send(Server.docket.list(@suit.id)).map(it => it.struck_by)
    == @model.papers.map(it => it.struck_by)
  desk = open_tasks(@suit).map(it => (it.number, it.party_id, @route_of(it.outstanding)))
  expect desk
    == @model.desk().map(((number, client, route)) => (number, @party_ids[Int(client)], route))
}

type Mix = general | postal | clerical

test "the server agrees with a plain model of the court" (seed: u32) with scenarios {
  set_time_limit(5m)
  mix = each(Mix.general, :postal, :clerical)
  play(() => {
    var world = new_world(), rng = random.new(seed)
    for _ in 0..48 {
      world.choose_what_to_answer(edit rng)
      match mix {
        :general => world.take_a_step(edit rng)
        :postal => world.take_a_postal_step(edit rng)
        :clerical => world.take_a_clerical_step(edit rng)
      }

      world.expect_agreement()
    }

    // Every list is still the one that the model issued, and each filing responds to what it did.
    for i, paper in world.model.papers {
      shown = world.suit.clerk.send(Server.docket.one(world.suit.id, i + 1))
      expect shown.filing.service_list.map(it => world.route_of(it.service)) == paper.issued
      expect shown.filing.responds_to == paper.responds_to
    }
  })
}
