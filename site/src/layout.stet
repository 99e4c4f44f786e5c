// The frames that go around the screens.
import icons { Icon }
import router
import widgets/dialog
import widgets/toasts
import ../../src/account
import ./sign_in { SignInAgain }

// Goes around every screen, including the sign-in form.
pub view Layout(children: view()) {
  <title>"The Friday Draw"</title>
  if Server.session_ended { <SignInAgain/> }

  // An invisible screen keeps its typing and its scroll position.
  <div class="paper" class.signed-out={Server.session_ended}>children()</div>
  <dialog.ConfirmDialog/>
  <toasts.ToastList/>

  // The last title wins, and the screen's may be private.
  if Server.session_ended { <title>"Sign in again"</title> }
}

// Goes around the screens that need an account.
pub view MemberLayout(children: view()) in Layout {
  live me = await Server.account.me()

  task live { await Server.follow_changes() }

  <Masthead>
    <nav aria-label="Sections">
      if @me.role is :pupil {
        <SectionLink section="week">"My week"</SectionLink>
      } else {
        <SectionLink section="register">"Register"</SectionLink>
        // The class watches the draw's screen.
        if router.segments().get(1) != "draw" {
          <SectionLink section="absences">"Absences"</SectionLink>
        }
      }
      <SectionLink section="winners">"Winners"</SectionLink>
      <SectionLink section="rules">"Rules"</SectionLink>
      if @me.role is :teacher { <SectionLink section="class">"Class"</SectionLink> }
    </nav>
    <div class="account">
      <a href="/account" aria-label="Your account">
        <Icon name={icons.circle_user}/>
        <span class="wide-only">{@me.username}</span>
      </a>
      <button class="link" on.click={Server.sign_out("/")}>"Sign out"</button>
    </div>
  </Masthead>
  <main>children()</main>
}

view SectionLink(section: Str, children: view()) {
  <a href="/{section}" aria-current={if router.segments().first() == section { "page" }}>
    children()
  </a>
}

// The paper's name, with `children` in the bar below it.
pub view Masthead(children: view()) {
  <header class="masthead">
    <a class="nameplate" href="/">"The Friday Draw"</a>
    <div class="bar">children()</div>
  </header>
}

// A screen's heading, under a small line that says which section it's in. A `deck` is the
// sentence or two below it.
pub view Headline(kicker: Str, deck: Str = "", children: view()) {
  <div>
    <p class="kicker">{kicker}</p>
    <h1>children()</h1>
    if not deck.is_empty() { <p class="deck">{deck}</p> }
  </div>
}

// An input and its label. If what's typed is refused, Stet puts the reason after the label, inside
// the div.
pub view Field(label: Str, hint: Str = "", ...input) {
  <div>
    <label>{label} <input .../></label>
    if not hint.is_empty() { <small class="muted">{hint}</small> }
  </div>
}
