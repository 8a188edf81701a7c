// Every change that the clerks have made to a case.
import ../../src/cases
import ./wording

pub view History(case_id: Text) {
  live changes = Server.cases.history(case_id)

  <ul class="list history">
    for i, change in @changes else [] key i {
      <li>
        <div>
          <p>{change.summary}</p>
          <small>"{change.clerk} · {wording.date_and_time(change.made)}"</small>
        </div>
      </li>
    }
  </ul>
}
