// The frames that go around the screens.
import avatar { Avatar }
import icons { Icon }
import router
import widgets/dialog
import widgets/toasts
import ../../src/account
import ../../src/follow_ups
import ../../src/gaps
import ../../src/inbox
import ./sign_in { SignInAgain }

// Goes around every screen, including those that a visitor sees.
pub view Layout(children: view()) {
  <title>"Counsel of Record"</title>
  if Server.session_ended { <SignInAgain/> }

  // An invisible screen keeps its typing and its scroll position.
  <div class.signed-out={Server.session_ended}>children()</div>
  <dialog.ConfirmDialog/>
  <toasts.ToastList/>

  // The last title wins, and the screen's may be private.
  if Server.session_ended { <title>"Sign in again"</title> }
}

// Goes around the small forms that need no account.
pub view Lobby(children: view()) in Layout { <main class="flow narrow">children()</main> }

// Goes around the screens that need an account.
pub view Shell(children: view()) in Layout {
  live me = await Server.account.me()
  live new_copies = await Server.inbox.count_new()

  task live { await Server.follow_changes() }

  <div class="shell side">
    <header class="dark">
      <a class="brand" href="/"><Icon name={icons.scale}/>"Counsel of Record"</a>
      <nav>
        <NavLink href="/" is_current={is_at("") or is_at("cases")}>
          <Icon name={icons.folders}/>"Cases"
        </NavLink>
        if @me.has_inbox {
          <NavLink href="/inbox" is_current={is_at("inbox")}>
            <Icon name={icons.inbox}/>"Served on you"<Count count={@new_copies}/>
          </NavLink>
        }
        if @me.is_clerk {
          <NavLink href="/desk" is_current={is_at("desk")}>
            <Icon name={icons.flag}/>"Desk"<DeskCount/>
          </NavLink>
          <NavLink href="/people" is_current={is_at("people")}>
            <Icon name={icons.users}/>"People"
          </NavLink>
        }
        if @me.is_chief {
          <NavLink href="/court" is_current={is_at("court")}>
            <Icon name={icons.landmark}/>"Court"
          </NavLink>
        }
      </nav>
      <div class="row whoami">
        <a href="/account" aria-label="Your account">
          <Avatar name={@me.name}/><span class="wide-only">{@me.name}</span>
        </a>
        <button class="ghost icon" aria-label="Sign out" on.click={Server.sign_out("/")}>
          <Icon name={icons.log_out}/>
        </button>
      </div>
    </header>
    <main class="flow">children()</main>
  </div>
}

view NavLink(is_current: Bool, children: view(), ...a) {
  <a aria-current={if is_current { "page" }} ...>
    children()
  </a>
}

view DeskCount() {
  live waiting = Server.follow_ups.count()
  live uncovered = Server.gaps.list()

  <Count count={(@waiting.map(it => it.flags + it.post) else 0) + (@uncovered?.size else 0)}/>
}

view Count(count: Int) {
  if count > 0 { <span class="count">"{count}"</span> }
}

fn is_at(section: Str) -> Bool { (router.segments().first() else "") == section }
