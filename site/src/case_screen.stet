// One case, with a tab for each part of its record.
import icons { Icon }
import widgets/tabs
import ../../src/cases { Heading, Standing }
import ../../src/docket
import ../../src/roster
import ./case_history { History }
import ./case_menu { CaseMenu }
import ./docket_panel { DocketPanel }
import ./layout { Shell }
import ./parties_panel { PartiesPanel }

table Section | label: Str {
  docket      | "Docket"
  parties     | "Parties and counsel"
  history     | "History"
}

view CaseScreen(id: Text, edit section: Section = :docket) at "/cases/{id}" in Shell {
  live case = await Server.cases.heading(id)
  live rows = await Server.docket.list(id)
  live parties = await Server.roster.list(id)
  live sections = Section.all.filter(it => it is not :history or @case.standing is :clerk)
  live shown = if @sections.has(@section) { @section } else { @sections[0] }

  <title>{@case.caption.title}</title>
  <header>
    <hgroup>
      <p class="eyebrow">
        "{@case.court} · "<span class="nowrap">"No. {@case.caption.number}"</span>
      </p>
      <h1>{@case.caption.title}</h1>
    </hgroup>
    if @case.standing is :clerk { <CaseMenu case={@case}/> }
    if not @case.may_file_for.is_empty() {
      <a class="button primary" href="/cases/{id}/new-filing">
        <Icon name={icons.feather}/>"New filing"
      </a>
    }
  </header>
  <StandingNote case={@case}/>
  <tabs.Tabs
    id="case"
    aria-label="Parts of the case"
    items={@sections}
    selected={@shown}
    on.select={@section = value}
  >
    view label(item) { {item.label} }
  </tabs.Tabs>
  <tabs.Panel id="case" class="stack">
    match @shown {
      :docket => {
        if @case.standing is :clerk and not @parties.is_empty() { <ClerkActions case={@case}/> }
        <DocketPanel case_id={id} filings={@rows}/>
      }
      :parties => <PartiesPanel case={@case} listed={@parties}/>
      :history => <History case_id={id}/>
    }
  </tabs.Panel>
}

view ClerkActions(case: Heading) {
  <div class="row">
    <a class="button" href="/cases/{case.id}/new-order">
      <Icon name={icons.gavel}/>"Enter an order or notice"
    </a>
    if not case.is_closed {
      <a class="button" href="/cases/{case.id}/new-paper">
        <Icon name={icons.file_text}/>"Enter a paper filing"
      </a>
    }
  </div>
}

view StandingNote(case: Heading) {
  if case.is_closed {
    <p class="alert">
      "This case is closed, and takes no more filings, apart from the court's orders and notices."
    </p>
  }
  if explain(case.standing) is some(explanation) {
    <p class="standing"><Icon name={icons.info}/>{explanation}</p>
  }
}

table explain(standing: Standing) -> Str? {
  :party              => "You're a party. You can read every filing except those that are struck or for lawyers only."
  :counsel            => "You're counsel of record, and can read every filing that isn't struck."
  :off_record         => "You aren't on the record today, so you can read only the ordinary filings that were served on you."
  :clerk or :stranger => none
}
