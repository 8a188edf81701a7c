// One case, with a tab for each part of its record.
import icons { Icon }
import ../../src/cases { Heading, Standing }
import ./case_history { History }
import ./case_menu { CaseMenu }
import ./layout { Shell }

view CaseScreen(id: Text) at "/cases/{id}" in Shell {
  live case = await Server.cases.heading(id)

  <title>{@case.caption.title}</title>
  <header>
    <hgroup>
      <p class="eyebrow">"{@case.court} · No. {@case.caption.number}"</p>
      <h1>{@case.caption.title}</h1>
    </hgroup>
    if @case.standing is :clerk { <CaseMenu case={@case}/> }
  </header>
  <StandingNote case={@case}/>
  if @case.standing is :clerk { <History case_id={id}/> }
}

view StandingNote(case: Heading) {
  if case.is_closed {
    <p class="alert">"This case is closed, and takes no more filings."</p>
  }
  if explain(case.standing) is some(explanation) {
    <p class="standing"><Icon name={icons.info}/>{explanation}</p>
  }
}

table explain(standing: Standing) -> Str? {
  :party              => "You're a party. You can read every filing except those for lawyers only."
  :counsel            => "You're counsel of record, and can read every filing."
  :off_record         => "You aren't on the record today, so you can read only the ordinary filings that were served on you."
  :clerk or :stranger => none
}
