// The fields of the three forms for a filing.
import widgets/combobox { Option }
import ../../src/docket { DocketRow }
import ../../src/filings { Audience }
import ./forms { Field }
import ./picking

pub view DocumentFields(example_title: Str) {
  <Field label="Title" name="title" placeholder={example_title} required autocomplete="off"/>
  <div class="field">
    <label>"Text" <textarea name="text" required style.min-height="14rem"></textarea></label>
  </div>
}

pub view RespondsToField(case_id: Text) {
  // This isn't awaited, so that a long docket doesn't hold up the form.
  live earlier = Server.docket.list(case_id)

  <FilingPicker
    id="responds-to"
    name="responds_to"
    label="Filing that it responds to, if any"
    choices={@earlier}
  />
}

pub view StrikeField(earlier: List<DocketRow>, initial: Int?) {
  <FilingPicker
    id="strikes"
    name="strikes"
    label="Filing to strike, if any"
    choices={earlier.filter(it => it.struck_by is none)}
    initial={earlier.first_where(it => it.number == initial).map(option_for)}
  >
    <small class="warning">
      "Striking can't be undone, and can't recall a copy that's been read or posted. An order or a notice that strikes is for everyone, so don't quote the filing in it."
    </small>
  </FilingPicker>
}

// `choices` is none until they've come.
view FilingPicker(
  id: HtmlName,
  name: HtmlName,
  label: Str,
  choices: List<DocketRow>?,
  initial: Option? = none,
  children: view(),
) {
  var typed = ""

  <div class="field">
    <label for={id}>{label}</label>
    <combobox.SearchableSelect
      id={id}
      name={name}
      options={choices.map(rows => matching(rows, @typed))}
      initial={initial}
      placeholder="Search by number or title"
      on.search={@typed = value}
    />
    children()
  </div>
}

fn option_for(filing: DocketRow) -> Option {
  Option {
    value: "{filing.number}",
    label: "{filing.number}. {filing.title else "Title withheld"}",
  }
}

// Gives the filing with that number first, and then the newest.
fn matching(earlier: [DocketRow], typed: Str) -> List<Option> {
  number = typed.cut('.').0.trim().to_int()
  numbered = earlier.filter(it => it.number == number).map(option_for)
  picking.offered(earlier.reversed().map(option_for), typed, exact: numbered)
}

// Neither is chosen at first, so that nothing reaches the parties by an oversight.
pub view AudienceChoice(is_for_lawyer: Bool = false, on.choose: Audience) {
  <fieldset name="audience">
    <legend>"Who may read it"</legend>
    <label>
      <input
        type="radio"
        name="audience"
        value="everyone"
        required
        on.change={on.choose(:everyone)}
      />
      "Everyone in the case"
    </label>
    <label>
      <input
        type="radio"
        name="audience"
        value="lawyers_only"
        required
        on.change={on.choose(:lawyers_only)}
      />
      "Lawyers only"
    </label>
    <small class="muted">
      "A lawyers-only filing opens to every side's current lawyers and to the clerk, but never to a party"
      if is_for_lawyer { ", even your own client." } else { "." }
    </small>
  </fieldset>
}

pub view ClerksSubmit() {
  <div class="spread">
    <p class="muted">"It will name you as its clerk, and can't be changed."</p>
    <button class="primary">"Enter and serve"</button>
  </div>
}
