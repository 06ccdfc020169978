// What the screens share.
import avatar { Avatar }
import icons { Icon }
import router
import widgets/dialog
import widgets/toasts
import ../../src/account
import ../../src/mixtures
import ./bottle_drawing { Ornament }
import ./sign_in { SignInAgain }

// Goes around every screen.
pub view Layout(children: view()) {
  <title>"Bottles From the Stream"</title>
  if Server.session_ended { <SignInAgain/> }

  // An invisible screen keeps its typing and its scroll position.
  <div class.signed-out={Server.session_ended}>children()</div>
  <dialog.ConfirmDialog/>
  <toasts.ToastList/>

  // The last title wins, and the screen's may be private.
  if Server.session_ended { <title>"Sign in again"</title> }
}

// Frames what a visitor can see, such as the sign-in form.
pub view Entrance(children: view()) {
  <main class="entrance">
    <div>
      <Ornament/>
      <h1>"Bottles From the Stream"</h1>
      <p>"A bottle each week, and a mixture that stands for the whole month."</p>
    </div>
    <div class="card stack">children()</div>
  </main>
}

// Goes around the screens that need an account.
pub view Shell(children: view()) in Layout {
  live me = await Server.account.me()
  live waiting_count = await Server.mixtures.waiting_count()
  live section = router.segments().first() else ""

  // Shows what the rest of the lab has done meanwhile.
  task live { await Server.follow_changes() }

  <div class="shell">
    <header>
      <a class="brand" href="/"><Icon name={icons.droplets}/>"Bottles From the Stream"</a>
      <nav>
        <a href="/" aria-current={if @section is "" | "bottles" | "plan" | "removed" { "page" }}>
          <Icon name={icons.milk}/>
          "Shelf"
        </a>
        <a href="/mixtures" aria-current={if @section == "mixtures" { "page" }}>
          <Icon name={icons.flask_conical}/>
          "Mixtures"
          if @waiting_count > 0 {
            <span class="badge primary" aria-label="{@waiting_count} waiting">
              "{@waiting_count}"
            </span>
          }
        </a>
        if @me.may.has(:manage_shelf) {
          <a href="/streams" aria-current={if @section == "streams" { "page" }}>
            <Icon name={icons.trees}/>
            "Streams"
          </a>
        }
        if @me.may.has(:manage_people) {
          <a href="/people" aria-current={if @section == "people" { "page" }}>
            <Icon name={icons.users}/>
            "People"
          </a>
        }
      </nav>
      <div class="row">
        <a class="me" href="/account" aria-label="Your account">
          <Avatar name={@me.name}/>
          <span class="wide-only">{@me.name}</span>
        </a>
        <button class="ghost icon" aria-label="Sign out" on.click={Server.sign_out("/")}>
          <Icon name={icons.log_out}/>
        </button>
      </div>
    </header>
    <main class="flow">children()</main>
  </div>
}

// An input and its label. If what's typed is refused, Stet puts the reason after the label, inside
// the div.
pub view Field(label: Str, hint: Str = "", ...input) {
  <div>
    <label>{label} <input .../></label>
    if not hint.is_empty() { <small class="muted">{hint}</small> }
  </div>
}

// The buttons that end a form in a dialog.
pub view DialogButtons(accept: Str, decline: Str = "Cancel", on.close) {
  <footer>
    <button class="primary">{accept}</button>
    <button type="button" on.click={on.close()}>{decline}</button>
  </footer>
}

pub view DownloadLink(href: Href) {
  <a class="button ghost wide-only" href={href} rel="external">
    <Icon name={icons.download}/>"Download CSV"
  </a>
}
