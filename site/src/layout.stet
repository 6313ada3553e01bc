// What the screens share.
import avatar { Avatar }
import drafts
import icons { Icon }
import router
import widgets/dialog
import widgets/toasts
import ./sign_in { SignInAgain }
import ../../src/account

// Goes around every screen.
pub view Layout(children: view()) {
  <title>"Who Asked the Question"</title>
  if Server.session_ended { <SignInAgain/> }

  // An invisible screen keeps its typing and its scroll position.
  <div class.signed-out={Server.session_ended}>children()</div>

  // The last title wins, and the screen's may be private.
  if Server.session_ended { <title>"Sign in again"</title> }
}

// Goes around the screens that need no account.
pub view Doorway(children: view()) in Layout { <main class="flow narrow">children()</main> }

// Goes around the screens that need an account.
pub view Shell(children: view()) in Layout {
  live me = await Server.account.me()
  live shows_interview = router.segments() is ["record"] | ["interviews", _]

  task live { await Server.follow_changes() }

  <div class="shell">
    <header>
      <a class="brand" href="/" aria-label="Who Asked the Question">
        <Icon name={icons.ear}/><span>"Who Asked the Question"</span>
      </a>
      <nav>
        if @me.is_coordinator {
          <NavLink to="findings" icon={icons.scale}>"Findings"</NavLink>
        }
        <NavLink to="record" icon={icons.circle_plus}>"Record"</NavLink>
        <NavLink to="interviews" icon={icons.clipboard_list}>"Interviews"</NavLink>
        if @me.is_coordinator {
          <NavLink to="villages" icon={icons.map_pin}>"Villages"</NavLink>
          <NavLink to="people" icon={icons.users}>"People"</NavLink>
        }
      </nav>
      <div class="row">
        <a href="/account" aria-label="Your account, {@me.name}"><Avatar name={@me.name}/></a>
        <button class="ghost icon" aria-label="Sign out" on.click={Server.sign_out("/")}>
          <Icon name={icons.log_out}/>
        </button>
      </div>
    </header>
    <main class="flow">
      children()
      <drafts.UnsavedDrafts/>
    </main>
  </div>
  <dialog.ConfirmDialog/>
  <toasts.ToastList class.over-interview={@shows_interview}/>
}

view NavLink(to: Str, icon: icons.Drawing, children: view()) {
  <a href="/{to}" aria-current={if router.segments().first() == to { "page" }}>
    <Icon name={icon}/>
    children()
  </a>
}

// An input and its label. If what's typed is refused, Stet puts the reason after the label, inside
// the div.
pub view Field(label: Str, ...input) {<div><label>{label} <input .../></label></div>}
