// The pieces that the forms share.
import widgets/dialog

// An input and its label. If what's typed is refused, Stet puts the reason after the label, inside
// the div.
pub view Field(label: Str, hint: Str = "", ...input) {
  <div class="field">
    <label>{label} <input .../></label>
    if not hint.is_empty() { <small class="muted">{hint}</small> }
  </div>
}

pub view FormDialog(heading: Str, on.close, children: view()) {
  <dialog.Dialog aria-label={heading} on.close={on.close()}>
    <h2>{heading}</h2>
    children()
  </dialog.Dialog>
}

pub view FormButtons(submit: Str, on.cancel) {
  <footer>
    <button type="button" on.click={on.cancel()}>"Cancel"</button>
    <button class="primary">{submit}</button>
  </footer>
}
