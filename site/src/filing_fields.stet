// The parts that a lawyer's form for a filing shares with a clerk's.
import widgets/combobox { Option }
import ../../src/docket { DocketRow }
import ../../src/filings { Audience }
import ../../src/model/service { ServiceLine }
import ./forms { Field }
import ./picking
import ./service_views { ServiceList }

pub view DocumentFields(example_title: Str) {
  <Field label="Title" name="title" placeholder={example_title} required autocomplete="off"/>
  <div class="field">
    <label>"Text" <textarea name="text" required style.min-height="14rem"></textarea></label>
  </div>
}

pub fn option_for(filing: DocketRow) -> Option {
  Option {
    value: "{filing.number}",
    label: "{filing.number}. {filing.title else "Title withheld"}",
  }
}

// Gives the filing with that number first, and then the newest.
pub fn matching(earlier: [DocketRow], typed: Str) -> List<Option> {
  number = typed.cut('.').0.trim().to_int()
  numbered = earlier.filter(it => it.number == number).map(option_for)
  picking.offered(earlier.reversed().map(option_for), typed, exact: numbered)
}

pub view RespondsToField(case_id: Text) {
  // This isn't awaited, so that a long docket doesn't hold up the form.
  live earlier = Server.docket.list(case_id)
  var typed = ""

  <div class="field">
    <label for="responds-to">"Filing that it responds to, if any"</label>
    <combobox.SearchableSelect
      id="responds-to"
      name="responds_to"
      options={@earlier.map(rows => matching(rows, @typed))}
      placeholder="Search by number or title"
      on.search={@typed = value}
    />
  </div>
}

// Neither is chosen at first, so that nothing reaches the parties by an oversight.
pub view AudienceChoice(is_for_lawyer: Bool = false, on.choose: Audience) {
  <fieldset name="audience">
    <legend>"Who may read it"</legend>
    <label>
      <input
        type="radio"
        name="audience"
        value="everyone"
        required
        on.change={on.choose(:everyone)}
      />
      "Everyone in the case"
    </label>
    <label>
      <input
        type="radio"
        name="audience"
        value="lawyers_only"
        required
        on.change={on.choose(:lawyers_only)}
      />
      "Lawyers only"
    </label>
    <small class="muted">
      "A lawyers-only filing opens to every side's current lawyers and to the clerk, but never to a party"
      if is_for_lawyer { ", even your own client." } else { "." }
    </small>
  </fieldset>
}

pub view ListPreview(lines: List<ServiceLine>) {
  <aside class="card stack">
    <hgroup>
      <h2>"Who will be served"</h2>
      <p>"A party with no recipient is flagged for the clerk."</p>
    </hgroup>
    <ServiceList lines={lines}/>
  </aside>
}
