// Everything that waits for a clerk, across the court's cases.
import ../../src/follow_ups { ListedTask }
import ./layout { Shell }
import ./task_row { TaskRow }

view DeskScreen() at "/desk" in Shell {
  live waiting = await Server.follow_ups.waiting()
  live flags = @waiting.filter(it => it.task.outstanding is :flagged(_))
  live post = @waiting.filter(it => it.task.outstanding is :by_post(_))

  <title>"Clerk's desk"</title>
  <h1>"Clerk's desk"</h1>
  <dl class="stats">
    <div><dt>"Flagged copies"</dt><dd>"{@flags.size}"</dd></div>
    <div><dt>"Copies to post"</dt><dd>"{@post.size}"</dd></div>
  </dl>
  <section class="flags">
    <h2>"Flagged on a service list"</h2>
    <TaskList listed={@flags} empty="No filing is waiting for a recipient."/>
  </section>
  <section class="post">
    <h2>"To print and post"</h2>
    <TaskList listed={@post} empty="There's nothing to post."/>
  </section>
}

view TaskList(listed: List<ListedTask>, empty: Str) {
  if listed.is_empty() {
    <p class="muted">{empty}</p>
    return
  }

  <ul class="list">
    for it in listed key "{it.task.party_id} {it.task.number}" { <TaskRow listed={it}/> }
  </ul>
}
