// A chart of who has represented each party, and when.
import locale
import time { Date }
import ../../src/roster { ListedLawyer, ListedParty }

// A date that's further off than this is cut short, so that it doesn't squeeze the rest.
const max_days_ahead = 365
const margin_days = 30

// The days that the chart covers, counted from today.
data Span { today: Date, first: Int, last: Int }

fn Span.new(parties: [ListedParty], today: Date) -> Span {
  terms = parties.flat_map(party => party.lawyers.map(it => it.term))
  earliest = terms.map(it => days_between(today, it.starts)).min() else 0
  latest = terms.map(it => days_between(today, it.stops else it.starts)).max() else 0
  Span { today, first: min(earliest, 0), last: latest.clamp(0, max_days_ahead) + margin_days }
}

fn days_between(from: Date, to: Date) -> Int { Int(to.day_number()) - from.day_number() }

// How far across the chart a day is.
fn Span.percent(self, day: Date) -> F64 {
  offset = min(days_between(@today, day), @last) - @first
  100.0 * F64(offset) / F64(@last - @first)
}

fn Span.label(self, days: Int) -> Text {
  @today.plus_days(days).map(day => locale.date(day)) else ""
}

// The days with no lawyer between one who stops and the next who starts.
data Gap { key starts: Date, stops: Date }

fn gaps_between(lawyers: [ListedLawyer]) -> List<Gap> {
  terms = lawyers.map(it => it.term).filter(it => it.stops != it.starts).sorted_by(it => it.starts)
  var gaps = List<Gap>()
  var covered_until: Date = terms.first()?.starts else return []
  for term in terms {
    if covered_until < term.starts { gaps.push(Gap { starts: covered_until, stops: term.starts }) }
    stops = term.stops else break
    if covered_until < stops { covered_until = stops }
  }

  gaps
}

// The parties' cards give the same dates in words, so screen readers skip this.
pub view Timeline(parties: List<ListedParty>, today: Date) {
  live span = Span(parties, today)

  <div class="card timeline wide-only" aria-hidden="true">
    <p class="eyebrow">"Representation"</p>
    <div class="axis"><b class="today-label" style.left="{@span.percent(today)}%">"Today"</b></div>
    for party in parties {
      <b class="name">{party.name}</b>
      <div class="track">
        <div class="today" style.left="{@span.percent(today)}%"></div>
        for lawyer in party.lawyers { <Bar lawyer={lawyer} span={@span}/> }
        for gap in gaps_between(party.lawyers) { <GapBar gap={gap} span={@span}/> }
        if party.lawyers.is_empty() { <small class="muted">"No lawyer"</small> }
      </div>
    }
    <div class="ends muted">
      <small>{@span.label(@span.first)}</small><small>{@span.label(@span.last)}</small>
    </div>
  </div>
}

view Bar(lawyer: ListedLawyer, span: Span) {
  left = span.percent(lawyer.term.starts)
  right = lawyer.term.stops.map(day => span.percent(day)) else 100.0

  <div
    class="bar bar-{lawyer.stage.name}"
    title={lawyer.profile.name}
    style.margin-left="{left}%"
    style.width="{right - left}%"
  >
    {lawyer.profile.name}
  </div>
}

view GapBar(gap: Gap, span: Span) {
  (left, right) = (span.percent(gap.starts), span.percent(gap.stops))

  <div
    class="bar bar-gap"
    title="No lawyer from {locale.date(gap.starts)} until {locale.date(gap.stops)}"
    style.margin-left="{left}%"
    style.width="{right - left}%"
  >
    "No lawyer"
  </div>
}
