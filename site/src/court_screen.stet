// The court's name and time zone.
import editing { Draft }
import locale
import widgets/toasts
import ../../src/court_settings
import ./forms { Field }
import ./layout { Shell }

view CourtScreen() at "/court" in Shell {
  live court = await Server.court_settings.current()
  live zones = await Server.court_settings.zones()
  var draft = Draft.of(@court.settings)

  <title>"Court settings"</title>
  <hgroup>
    <h1>"Court settings"</h1>
    <p>"At the court, today is {locale.date(@court.today, :long)}."</p>
  </hgroup>
  <form
    class="card short-form"
    edits={edit @draft}
    key={1}
    on.submit={
      await Server.court_settings.update(form)
      toasts.show("The settings have been saved.", kind: :success)
    }
  >
    <Field label="Name of the court" value={edit @draft.name} required/>
    <label>
      "Time zone"
      <select value={edit @draft.zone}>
        for zone in @zones { <option value={zone}>{zone}</option> }
      </select>
    </label>
    <p class="muted">
      "Filings are dated in this zone, and lawyers join and leave at its midnight."
    </p>
    <footer><button class="primary">"Save"</button></footer>
  </form>
}
