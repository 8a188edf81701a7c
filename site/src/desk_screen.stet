// Everything that waits for a clerk, across the court's cases.
import locale
import extra/data_table/pagination
import ../../src/desk { Page }
import ../../src/follow_ups
import ../../src/gaps { Gap }
import ./layout { Shell }
import ./service_views { ServiceText }
import ./task_row { TaskRow }

const no_match = "None of these matches your search."

view DeskScreen(
  edit search: Text = "",
  edit flags_page: Int = 1,
  edit post_page: Int = 1,
) at "/desk" in Shell {
  live counts = await Server.follow_ups.count()
  live flagged = await Server.follow_ups.waiting(:flags, @search, @flags_page)
  live to_post = await Server.follow_ups.waiting(:post, @search, @post_page)
  live uncovered = await Server.gaps.list()

  <title>"Clerk's desk"</title>
  <h1>"Clerk's desk"</h1>
  <dl class="stats">
    <div><dt>"Flagged copies"</dt><dd>"{@counts.flags}"</dd></div>
    <div><dt>"Copies to post"</dt><dd>"{@counts.post}"</dd></div>
    <div><dt>"No recipient now"</dt><dd>"{@uncovered.count(gap => gap.starts is none)}"</dd></div>
    <div>
      <dt>"Losing one within 30 days"</dt>
      <dd>"{@uncovered.count(gap => gap.starts is not none)}"</dd>
    </div>
  </dl>
  <input
    type="search"
    aria-label="Search the copies"
    placeholder="Party, filing or case"
    value={edit @search}
    on.input={(@flags_page, @post_page) = (1, 1)}
  />
  <section class="flags">
    <h2>"Flagged on a service list"</h2>
    <TaskList
      page={@flagged}
      label="Pages of flags"
      empty={if @counts.flags == 0 { "No filing is waiting for a recipient." } else { no_match }}
      on.turn={@flags_page = value}
    />
  </section>
  <section class="post">
    <h2>"To print and post"</h2>
    <TaskList
      page={@to_post}
      label="Pages of copies to post"
      empty={if @counts.post == 0 { "There's nothing to post." } else { no_match }}
      on.turn={@post_page = value}
    />
  </section>
  <section class="gaps">
    <h2>"Parties without a recipient"</h2>
    if @uncovered.is_empty() {
      <p class="muted">"An ordinary filing would reach every party in every open case."</p>
    }
    <ul class="list">
      for gap in @uncovered { <GapRow gap={gap}/> }
    </ul>
  </section>
}

view GapRow(gap: Gap) {
  <li class="task">
    <div>
      <p>
        <b>{gap.party_name}</b>" "
        if gap.starts is some(day) {
          <span class="badge warning">"From {locale.date(day)}"</span>
        } else {
          <span class="badge danger">"Now"</span>
        }
      </p>
      <small>"{gap.caption.number} · {gap.caption.title}"</small>
      <ServiceText service={:flagged(gap.flag)}/>
    </div>
    <a class="button" href="/cases/{gap.case_id}?section=parties">"Find a recipient"</a>
  </li>
}

view TaskList(page: Page, label: Str, empty: Str, on.turn: Int) {
  if page.rows.is_empty() {
    <p class="muted">{empty}</p>
    return
  }

  if page.page_count > 1 {
    <div class="row">
      <p class="muted">{page.total.with_noun("copy", "copies")}", oldest first"</p>
      <pagination.Pagination
        class="end"
        label={label}
        page={page.number}
        page_count={page.page_count}
        on.change={on.turn(value)}
      />
    </div>
  }
  <ul class="list">
    for it in page.rows key "{it.task.party_id} {it.task.number}" { <TaskRow row={it}/> }
  </ul>
}
