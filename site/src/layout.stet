// What the screens share.
import avatar { Avatar }
import icons { Icon }
import router
import widgets/dialog
import widgets/toasts
import ../../src/account
import ../../src/clashes
import ./sign_in { SignInAgain }

// Goes around every screen.
pub view Layout(children: view()) {
  <title>"Whose Minus Sign"</title>
  if Server.session_ended { <SignInAgain/> }

  // An invisible screen keeps its typing and its scroll position.
  <div class.signed-out={Server.session_ended}>children()</div>

  // The last title wins, and the screen's may be private.
  if Server.session_ended { <title>"Sign in again"</title> }
}

// Goes around the screens that need no account.
pub view Doorstep(children: view()) in Layout {
  <main class="flow narrow doorstep">children()</main>
}

// Goes around the screens that do.
pub view Shell(children: view()) in Layout {
  live me = await Server.account.me()

  // Shows what the rest of the group has done meanwhile.
  task live { await Server.follow_changes() }

  <div class="shell">
    <header>
      <a class="brand" href="/">
        <span class="mark" aria-hidden="true">"∓"</span>"Whose Minus Sign"
      </a>
      <nav hidden={@me.role is :waiting}>
        <a href="/" aria-current={current("")}><Icon name={icons.arrow_left_right}/>"Convert"</a>
        <a href="/formulas" aria-current={current("formulas")}>
          <Icon name={icons.radical}/>"Formulas"
        </a>
        <a href="/quantities" aria-current={current("quantities")}>
          <Icon name={icons.sigma}/>"Quantities"
        </a>
        <a href="/papers" aria-current={current("papers")}>
          <Icon name={icons.book_open}/>"Papers"
        </a>
        <a href="/clashes" aria-current={current("clashes")}>
          <Icon name={icons.equal_not}/>
          "Clashes"
          if @me.role is not :waiting { <ClashCount/> }
        </a>
        if @me.role is :leader {
          <a href="/people" aria-current={current("people")}><Icon name={icons.users}/>"People"</a>
        }
      </nav>
      <div class="row">
        <a class="me" href="/account" aria-label="Your account">
          <Avatar name={@me.name}/>
          <span class="wide-only">{@me.name}</span>
        </a>
        <button
          class="ghost icon"
          aria-label="Sign out"
          title="Sign out"
          on.click={Server.sign_out("/")}
        >
          <Icon name={icons.log_out}/>
        </button>
      </div>
    </header>
    <main class="flow">children()</main>
    <dialog.ConfirmDialog/>
    <toasts.ToastList/>
  </div>
}

view ClashCount() {
  live open = Server.clashes.count()

  if @open is some(count) and count > 0 { <span class="badge danger">"{count}"</span> }
}

// The `aria-current` of the link to the screens whose paths begin with `section`.
fn current(section: Str) -> Literal? {
  if (router.segments().first() else "") == section { "page" } else { none }
}

// An input and its label. If what's typed is refused, Stet puts the reason after the label, inside
// the div.
pub view Field(label: Str, ...input) {<div><label>{label} <input .../></label></div>}

// The end of a form that's in a dialog.
pub view SaveOrCancel(on.cancel) {
  <footer>
    <button class="primary">"Save"</button>
    <button type="button" on.click={on.cancel()}>"Cancel"</button>
  </footer>
}
