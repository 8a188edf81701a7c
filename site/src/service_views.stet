// How the page shows who gets a copy.
import icons { Icon }
import locale
import ../../src/model/service { Flag, Service, ServiceLine }

pub view ServiceList(lines: List<ServiceLine>) {
  <ul class="list">
    for line in lines {
      <li>
        <div>
          <p><b>{line.party_name}</b><span class="muted">" · {line.side.label}"</span></p>
          <ServiceText service={line.service}/>
        </div>
      </li>
    }
  </ul>
}

pub view ServiceText(service: Service) {
  <span class="service" class.danger={service is :flagged(_)}>
    match service {
      :through_counsel(_) => <Icon name={icons.briefcase}/>
      :in_person(_) => <Icon name={icons.user}/>
      :by_post(_) => <Icon name={icons.mail}/>
      :flagged(_) => <Icon name={icons.flag}/>
    }
    {describe(service)}
  </span>
}

fn describe(given: Service) -> Text {
  match given {
    :through_counsel(lawyers) => "Through {locale.list(lawyers.map(it => it.name))}"
    :in_person(_) => "In person, through their account"
    :by_post(address) => "By post to {address}"
    :flagged(flag) => "No recipient: {reason(flag)}"
  }
}

table reason(flag: Flag) -> Str {
  :no_address         => "no lawyer, working account or address"
  :needs_lawyer       => "no lawyer to take a lawyers-only filing"
  :lawyer_unreachable => "their lawyer can't sign in"
  :record_corrected   => "by the corrected record, the copy went to the wrong person or address"
}
