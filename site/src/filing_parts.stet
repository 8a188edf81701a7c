// How a filing is named wherever it's listed.
import icons { Icon }
import ../../src/filings { Audience }
import ../../src/model/filing { Reference }
import ./wording

// The title is none if this person may not read the filing.
pub view FilingLink(case_id: Text, number: Int, title: Text?, audience: Audience, struck_by: Int?) {
  <span class="row">
    <a
      class="row-link filing-title"
      class.withheld={title is none}
      href="/cases/{case_id}/filings/{number}"
    >
      {title else "Title withheld"}
    </a>
    <AudienceBadge audience={audience}/>
    if struck_by is some(striker) {
      <span class="badge danger">"Struck by filing {striker}"</span>
    }
  </span>
}

pub view RespondsTo(case_id: Text, earlier: Reference) {
  <a class="responds-to" href="/cases/{case_id}/filings/{earlier.number}">
    {wording.responds_to(earlier)}
  </a>
}

pub view AudienceBadge(audience: Audience) {
  if audience is :lawyers_only {
    <span class="badge warning"><Icon name={icons.lock}/>"Lawyers only"</span>
  }
}

pub view BackToCase(id: Text, title: Text, children: view()) {
  <nav class="spread case-bar">
    <a class="back" href="/cases/{id}"><Icon name={icons.arrow_left}/>{title}</a>
    children()
  </nav>
}
