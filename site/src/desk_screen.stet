// Everything that waits for a clerk, across the court's cases.
import locale
import ../../src/follow_ups { ListedTask }
import ../../src/gaps { Gap }
import ./layout { Shell }
import ./service_views { ServiceText }
import ./task_row { TaskRow }

view DeskScreen() at "/desk" in Shell {
  live waiting = await Server.follow_ups.waiting()
  live uncovered = await Server.gaps.list()
  live flags = @waiting.filter(it => it.task.outstanding is :flagged(_))
  live post = @waiting.filter(it => it.task.outstanding is :by_post(_))

  <title>"Clerk's desk"</title>
  <h1>"Clerk's desk"</h1>
  <dl class="stats">
    <div><dt>"Flagged copies"</dt><dd>"{@flags.size}"</dd></div>
    <div><dt>"Copies to post"</dt><dd>"{@post.size}"</dd></div>
    <div><dt>"No recipient now"</dt><dd>"{@uncovered.count(gap => gap.starts is none)}"</dd></div>
    <div>
      <dt>"Losing one within 30 days"</dt>
      <dd>"{@uncovered.count(gap => gap.starts is not none)}"</dd>
    </div>
  </dl>
  <section class="flags">
    <h2>"Flagged on a service list"</h2>
    <TaskList listed={@flags} empty="No filing is waiting for a recipient."/>
  </section>
  <section class="post">
    <h2>"To print and post"</h2>
    <TaskList listed={@post} empty="There's nothing to post."/>
  </section>
  <section class="gaps">
    <h2>"Parties without a recipient"</h2>
    if @uncovered.is_empty() {
      <p class="muted">"An ordinary filing would reach every party in every open case."</p>
    }
    <ul class="list">
      for gap in @uncovered { <GapRow gap={gap}/> }
    </ul>
  </section>
}

view GapRow(gap: Gap) {
  <li class="task">
    <div>
      <p>
        <b>{gap.party_name}</b>" "
        if gap.starts is some(day) {
          <span class="badge warning">"From {locale.date(day)}"</span>
        } else {
          <span class="badge danger">"Now"</span>
        }
      </p>
      <small>"{gap.caption.number} · {gap.caption.title}"</small>
      <ServiceText service={:flagged(gap.flag)}/>
    </div>
    <a class="button" href="/cases/{gap.case_id}?section=parties">"Find a recipient"</a>
  </li>
}

view TaskList(listed: List<ListedTask>, empty: Str) {
  if listed.is_empty() {
    <p class="muted">{empty}</p>
    return
  }

  <ul class="list">
    for it in listed key "{it.task.party_id} {it.task.number}" { <TaskRow listed={it}/> }
  </ul>
}
