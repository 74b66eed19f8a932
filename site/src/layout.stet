// The frame around the screens.
import avatar { Avatar }
import icons { Icon }
import router
import widgets/dialog
import widgets/menus
import widgets/toasts
import widgets/tooltips
import ../../src/account
import ../../src/risks
import ./fault_dialog { FaultReport }
import ./go_ahead { GoAheads }
import ./sign_in { SignInAgain }
import ./wipe_button { WipeQuestion }

// Goes around every screen, including the sign-in form.
pub view Layout(children: view()) {
  <title>"Safe to Wipe"</title>
  if Server.session_ended { <SignInAgain/> }

  // An invisible screen keeps its typing and its scroll position.
  <div class.signed-out={Server.session_ended}>
    children()
    <dialog.ConfirmDialog/>
    <toasts.ToastList/>
    <tooltips.Tooltips/>
  </div>

  // The last title wins, and the screen's may be private.
  if Server.session_ended { <title>"Sign in again"</title> }
}

// Goes around the screens that don't need an account.
pub view Porch(children: view()) {
  <main class="flow porch">
    <p class="brand"><Icon name={icons.card_sim}/>"Safe to Wipe"</p>
    children()
  </main>
}

// Goes around the register's screens.
pub view Shell(children: view()) in Layout {
  live me = await Server.account.me()
  live tally = await Server.risks.tally()

  // A drive that's marked lost on one screen changes what's safe on every other.
  task live { await Server.follow_changes() }

  <div class="shell">
    <header>
      <a class="brand" href="/"><Icon name={icons.card_sim}/>"Safe to Wipe"</a>
      <Navigation at_risk={@tally.at_risk}/>
      <menus.Menu class="ghost end" aria-label="Your menu">
        view label() {
          <Avatar name={@me.name}/> <span class="wide-only">{@me.name}</span>
        }
        <menus.MenuLink href="/history">"History"</menus.MenuLink>
        <menus.MenuLink href="/account">"Your account"</menus.MenuLink>
        if @me.is_producer { <menus.MenuLink href="/people">"Team"</menus.MenuLink> }
        <menus.MenuItem on.click={Server.sign_out("/")}>"Sign out"</menus.MenuItem>
      </menus.Menu>
    </header>
    <main class="flow">children()</main>
    <WipeQuestion/>
    <GoAheads/>
    <FaultReport/>
  </div>
}

view Navigation(at_risk: Int) {
  live section = router.segments().first() else "cards"

  <nav>
    <a href="/" aria-current={if @section == "cards" { "page" }}>
      <Icon name={icons.card_sim}/>"Cards"
    </a>
    <a href="/plan" aria-current={if @section == "plan" { "page" }}>
      <Icon name={icons.list_checks}/>"Plan"
    </a>
    <a href="/at-risk" aria-current={if @section == "at-risk" { "page" }}>
      <Icon name={icons.triangle_alert}/>
      "At risk"
      if at_risk > 0 {
        <span id="risk-count" class="badge warning">"{at_risk}"</span>
      }
    </a>
    <a href="/listening" aria-current={if @section == "listening" { "page" }}>
      <Icon name={icons.headphones}/>"Listen"
    </a>
    <a href="/interviews" aria-current={if @section == "interviews" { "page" }}>
      <Icon name={icons.mic}/>"Interviews"
    </a>
    <a href="/drives" aria-current={if @section == "drives" { "page" }}>
      <Icon name={icons.hard_drive}/>"Drives"
    </a>
  </nav>
}
