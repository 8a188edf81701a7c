// The parts that a lawyer's form for a filing shares with a clerk's.
import ../../src/filings { Audience }
import ../../src/model/service { ServiceLine }
import ./forms { Field }
import ./service_views { ServiceList }

pub view DocumentFields(example_title: Str) {
  <Field label="Title" name="title" placeholder={example_title} required autocomplete="off"/>
  <div class="field">
    <label>"Text" <textarea name="text" required style.min-height="14rem"></textarea></label>
  </div>
}

// Neither is chosen at first, so that nothing reaches the parties by an oversight.
pub view AudienceChoice(is_for_lawyer: Bool = false, on.choose: Audience) {
  <fieldset name="audience">
    <legend>"Who may read it"</legend>
    <label>
      <input
        type="radio"
        name="audience"
        value="everyone"
        required
        on.change={on.choose(:everyone)}
      />
      "Everyone in the case"
    </label>
    <label>
      <input
        type="radio"
        name="audience"
        value="lawyers_only"
        required
        on.change={on.choose(:lawyers_only)}
      />
      "Lawyers only"
    </label>
    <small class="muted">
      "A lawyers-only filing opens to every side's current lawyers and to the clerk, but never to a party"
      if is_for_lawyer { ", even your own client." } else { "." }
    </small>
  </fieldset>
}

pub view ListPreview(lines: List<ServiceLine>) {
  <aside class="card stack">
    <hgroup>
      <h2>"Who will be served"</h2>
      <p>"A party with no recipient is flagged for the clerk."</p>
    </hgroup>
    <ServiceList lines={lines}/>
  </aside>
}
