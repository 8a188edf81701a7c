// One flag or unposted copy on the clerk's desk, with the ways to deal with it.
import calls
import locale
import ../../src/desk { Row }
import ../../src/follow_ups
import ./filing_parts { AudienceBadge }
import ./forms { Field, FormButtons, FormDialog }
import ./service_views { ServiceText }

pub view TaskRow(row: Row) {
  live job = row.task
  live decision = calls.deciding_on(@job)
  live subject = "filing {@job.number} for {row.party_name}"
  var is_excusing = false

  <li class="task">
    <div>
      <p>
        <b>{row.party_name}</b>" · "
        <a href="/cases/{@job.case_id}/filings/{@job.number}">
          {row.title else "Title withheld"}
        </a>" "
        <AudienceBadge audience={row.audience}/>
      </p>
      <small>"{row.caption.number} · Filing {@job.number} · {locale.date(row.filed_on)}"</small>
      <ServiceText service={@job.outstanding}/>
      if row.may_serve {
        <span class="row success">"Can be served now:"<ServiceText service={@job.today}/></span>
      } else if @job.outstanding is :by_post(_) and @job.today is :flagged(_) {
        <span class="row danger">"Check before posting:"<ServiceText service={@job.today}/></span>
      }
    </div>
    <div class="row">
      if row.may_serve {
        <button
          class="primary"
          aria-label="Serve {@subject}"
          on.click={await Server.follow_ups.serve(@decision.seen)}
        >
          "Serve"
        </button>
      } else if @job.today is :flagged(_) {
        <a class="button" href="/cases/{@job.case_id}?section=parties">"Find a recipient"</a>
      }
      if @job.outstanding is :by_post(_) {
        <button
          aria-label="Mark as posted: {@subject}"
          on.click={await Server.follow_ups.mark_posted(@decision.seen)}
        >
          "Mark as posted"
        </button>
      }
      <button class="ghost" aria-label="Excuse {@subject}" on.click={@is_excusing = true}>
        "Excuse"
      </button>
    </div>
    if @is_excusing {
      <ExcuseDialog row={row} on.close={@is_excusing = false}/>
    }
  </li>
}

view ExcuseDialog(row: Row, on.close) {
  live decision = calls.deciding_on(row.task)

  <FormDialog heading="Excuse service on {row.party_name}" on.close={on.close()}>
    <form on.submit={await Server.follow_ups.excuse(@decision.seen, form)}>
      <Field
        label="Reason"
        name="reason"
        hint="This stays below the service list, where the parties can read it. Don't quote a lawyers-only filing."
        required
        autofocus
        autocomplete="off"
      />
      <FormButtons submit="Excuse service" on.cancel={on.close()}/>
    </form>
  </FormDialog>
}
