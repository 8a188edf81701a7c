// One filing, set out as a court paper, beside its service list.
import icons { Icon }
import locale
import ../../src/cases { Heading }
import ../../src/docket { ListedResponse, ShownFiling }
import ../../src/inbox
import ./filing_parts { AudienceBadge, BackToCase, FilingLink, RespondsTo }
import ./layout { Shell }
import ./service_views { ServiceList, ServiceText }
import ./wording

view FilingScreen(id: Text, number: Int) at "/cases/{id}/filings/{number}" in Shell {
  live case = await Server.cases.heading(id)
  live shown = await Server.docket.one(id, number)

  task mark_opened {
    run while @shown.is_new

    await Server.inbox.mark_opened(id, number)
  }

  <title>"Filing {number} in {@case.caption.title}"</title>
  <BackToCase id={id} title={@case.caption.title}>
    <div class="row">
      if @case.standing is :clerk and @shown.struck_by is none {
        <a class="button" href="/cases/{id}/new-order?strikes={number}">
          <Icon name={icons.ban}/>"Strike this filing"
        </a>
      }
      if @shown.document is not none {
        <button on.click={Window.print()}><Icon name={icons.printer}/>"Print"</button>
      }
    </div>
  </BackToCase>
  <div class="with-aside">
    <Paper case={@case} number={number} shown={@shown}/>
    <aside class="stack">
      <div class="card stack issued">
        <hgroup>
          <h2>"Service list"</h2>
          <p>"As issued on {wording.date_and_time(@shown.filing.filed)}"</p>
        </hgroup>
        <ServiceList lines={@shown.filing.service_list}/>
      </div>
      if not @shown.follow_ups.is_empty() { <FollowUps shown={@shown}/> }
      if not @shown.responses.is_empty() { <Responses case_id={id} responses={@shown.responses}/> }
    </aside>
  </div>
}

view Paper(case: Heading, number: Int, shown: ShownFiling) {
  <article class="paper">
    <p class="court">{case.court}</p>
    <div class="caption">
      <p>{case.caption.title}</p>
      <div>
        <p>"No. {case.caption.number}"</p>
        <p>"Filing {number}"</p>
        <AudienceBadge audience={shown.filing.audience}/>
      </div>
    </div>
    if shown.struck_by is some(striker) {
      <p class="alert danger">
        <a href="/cases/{case.id}/filings/{striker}">"Struck by filing {striker}"</a>
      </p>
    }
    if shown.filing.kind is :court(it) and it.strikes is some(struck) {
      <p class="alert"><a href="/cases/{case.id}/filings/{struck}">"Strikes filing {struck}"</a></p>
    }
    if shown.responds_to is some(earlier) {
      <p class="screen-only"><RespondsTo case_id={case.id} earlier={earlier}/></p>
    }
    if shown.printed_responds_to is some(earlier) {
      <p class="print-only">{wording.responds_to(earlier)}</p>
    }
    if shown.document is some(document) {
      <h1>{document.title}</h1>
      <p class="text">{document.text}</p>
    } else if shown.struck_by is not none {
      <div class="sealed">
        <Icon name={icons.ban}/>
        <h1>"This filing has been struck"</h1>
        <p class="muted">"It opens only to the case's clerks."</p>
      </div>
    } else {
      <Withheld is_party={case.standing is :party}/>
    }
    <div class="signature">
      byline = wording.byline(shown.filing.kind, shown.filing.filer_name)
      <p>
        match shown.filing.kind {
          :direct(_) => "Filed by {byline.author}"
          :paper(_) => "Signed by {byline.author}"
          :court(_) => "{byline.author}"
        }
      </p>
      for i, detail in byline.details key i { <p class="muted">{detail}</p> }
    </div>
  </article>
}

view Withheld(is_party: Bool) {
  <div class="sealed">
    <Icon name={icons.lock}/>
    <h1>"This filing is for lawyers only"</h1>
    <p class="muted">
      if is_party {
        "A party can't read it. The service list shows who received it."
      } else {
        "It opens only to lawyers who are on the record today."
      }
    </p>
  </div>
}

view FollowUps(shown: ShownFiling) {
  <div class="card stack since">
    <h2>"Since then"</h2>
    <ul class="list">
      for i, it in shown.follow_ups key i {
        line =
          shown.filing.service_list.first_where(one => one.party_id == it.party_id) else continue
        <li>
          <div>
            <b>{line.party_name}</b>
            <p>
              match it.step {
                :served(service) => <ServiceText service={service}/>
                :posted => "The copy was posted."
                :excused(reason) => "Service was excused: {reason}"
              }
            </p>
            <small>"{it.clerk} · {wording.date_and_time(it.made)}"</small>
          </div>
        </li>
      }
    </ul>
  </div>
}

view Responses(case_id: Text, responses: List<ListedResponse>) {
  <div class="card stack responses screen-only">
    <h2>"Responses"</h2>
    <ul class="list">
      for it in responses {
        <li>
          <div>
            <FilingLink
              case_id={case_id}
              number={it.number}
              title={it.title}
              audience={it.audience}
              struck_by={it.struck_by}
            />
            <small>"Filing {it.number} · {locale.date(it.filed_on)}"</small>
          </div>
        </li>
      }
    </ul>
  </div>
}
