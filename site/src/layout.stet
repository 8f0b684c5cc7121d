// The frames around the screens, and the small views that they share.
import avatar { Avatar }
import icons { Icon }
import router
import widgets/dialog
import widgets/toasts
import ../../share/play_time { PlayTime }
import ../../src/account
import ./sign_in { SignInAgain }

// Goes around every screen.
pub view Layout(children: view()) {
  <title>"An Even Game"</title>
  if Server.session_ended { <SignInAgain/> }

  // An invisible screen keeps its typing and its scroll position.
  <div class.signed-out={Server.session_ended}>children()</div>

  // The last title wins, and the screen's may be private.
  if Server.session_ended { <title>"Sign in again"</title> }
}

// Goes around the forms that a visitor can use.
pub view Narrow(children: view()) in Layout { <main class="flow narrow">children()</main> }

// Goes around the screens that need an account.
pub view Shell(children: view()) in Layout {
  live me = await Server.account.me()
  live section = router.segments().first() else ""

  task live { await Server.follow_changes() }

  <div class="shell" class.coaching={@me.is_coach}>
    <header>
      <a class="brand" href="/"><Ball/>"An Even Game"</a>
      <nav>
        <NavLink href="/" is_current={@section == ""}><Icon name={icons.calendar}/>"Hits"</NavLink>
        <NavLink href="/partners" is_current={@section == "partners"}>
          <Icon name={icons.users}/>"Partners"
        </NavLink>
        <NavLink href="/history" is_current={@section == "history"}>
          <Icon name={icons.history}/>"History"
        </NavLink>
        if @me.is_coach {
          <NavLink href="/ladder" is_current={@section == "ladder"}>
            <Icon name={icons.list_ordered}/>"Ladder"
          </NavLink>
          <NavLink href="/introductions" is_current={@section == "introductions"}>
            <Icon name={icons.handshake}/>"Introductions"
          </NavLink>
          <NavLink href="/results" is_current={@section == "results"}>
            <Icon name={icons.scale}/>"Results"
          </NavLink>
          <NavLink href="/people" is_current={@section == "people"}>
            <Icon name={icons.contact}/>"People"
          </NavLink>
        }
      </nav>
      <div class="row">
        <a class="me" href="/account" aria-label="Your account"><NameTag name={@me.name}/></a>
        <button class="ghost small" on.click={Server.sign_out("/")}>"Sign out"</button>
      </div>
    </header>
    <main class="flow">children()</main>
  </div>
  <dialog.ConfirmDialog/>
  <toasts.ToastList/>
}

view NavLink(is_current: Bool, children: view(), ...a) {
  <a aria-current={if is_current { "page" }} ...>
    children()
  </a>
}

pub view Ball() {
  <svg class="ball" viewBox="0 0 24 24" aria-hidden="true">
    <circle cx="12" cy="12" r="11"/>
    <path d="M4.5 4a10 10 0 0 1 0 16M19.5 4a10 10 0 0 0 0 16"/>
  </svg>
}

// Someone's initials and their name.
pub view NameTag(name: Str) {
  <span class="name-tag">
    <Avatar name={name} aria-hidden="true"/><span class="name">{name}</span>
  </span>
}

pub fn times_text(times: [PlayTime]) -> Text { times.map(time => time.label).join(", ") }
pub view Times(times: [PlayTime]) { <span class="times">{times_text(times)}</span> }

// An input and its label. If what's typed is refused, Stet puts the reason after the label, inside
// the div.
pub view Field(label: Str, ...input) {<div><label>{label} <input .../></label></div>}
