// What the three screens that enter a filing share: the frame, the service list that it would get,
// and what follows a save. Each screen awaits its own lists, since only a screen can.
import calls { Seen }
import router
import widgets/toasts
import ../../src/cases { Heading }
import ../../src/filings { Audience }
import ../../src/model/service { ServiceLine }
import ./filing_parts { BackToCase }
import ./service_views { ServiceList }

// Follows the list for each audience, so that a filing goes only to those whom its filer has seen.
pub helper list_preview(ordinary_list: List<ServiceLine>, lawyers_list: List<ServiceLine>) {
  live ordinary = calls.deciding_on(ordinary_list)
  live for_lawyers = calls.deciding_on(lawyers_list)
  var chosen = Audience.everyone
  pub live lines = if @chosen is :everyone { ordinary_list } else { lawyers_list }

  pub fn choose(audience: Audience) { @chosen = audience }

  pub fn seen(audience: Audience) -> Seen<List<ServiceLine>> {
    if audience is :everyone { @ordinary.seen } else { @for_lawyers.seen }
  }
}

// The form goes between its tags.
pub view FilingFrame(heading: Str, case: Heading, preview: list_preview, children: view()) {
  <title>{heading}</title>
  <BackToCase id={case.id} title={case.caption.title}/>
  <h1>{heading}</h1>
  <div class="with-aside">
    children()
    <aside class="card stack">
      <hgroup>
        <h2>"Who will be served"</h2>
        <p>"A party with no recipient is flagged for the clerk."</p>
      </hgroup>
      <ServiceList lines={preview.lines}/>
    </aside>
  </div>
}

// `verb` is "Filed" or "Entered".
pub fn show_saved(case_id: Text, number: Int, verb: Str) {
  toasts.show("{verb} as no. {number}.", kind: :success)
  router.replace("/cases/{case_id}/filings/{number}")
}
