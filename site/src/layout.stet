// The frames that go around the screens.
import avatar { Avatar }
import icons { Icon }
import router
import widgets/dialog
import widgets/toasts
import widgets/tooltips
import ../../src/account
import ./practice_parts { PracticeNotice }
import ./sign_in { SignInAgain }

// Goes around every screen.
pub view Layout(children: view()) {
  <title>"Still Planning to Join"</title>
  if Server.session_ended { <SignInAgain/> }

  // An invisible screen keeps its typing and its scroll position.
  <div class.signed-out={Server.session_ended}>children()</div>
  <dialog.ConfirmDialog/>
  <toasts.ToastList/>
  <tooltips.Tooltips/>

  // The last title wins, and the screen's may be private.
  if Server.session_ended { <title>"Sign in again"</title> }
}

// Goes around the screens that need an account.
pub view Shell(children: view()) in Layout {
  live me = await Server.account.me()

  <div class="shell">
    <header>
      <a class="brand" href="/"><Icon name={icons.graduation_cap}/>"Still Planning to Join"</a>
      if @me.is_recruiter { <RecruiterNav/> }
      <div class="row end">
        <a class="account-link" href="/account" aria-label="Your account">
          <Avatar name={@me.name}/>
          <span class="wide-only">{@me.name}</span>
        </a>
        <button class="ghost small" on.click={Server.sign_out("/")}>"Sign out"</button>
      </div>
    </header>
    <main class="flow">
      if @me.is_practice { <PracticeNotice is_admin={@me.is_admin}/> }
      children()
    </main>
  </div>
}

view RecruiterNav() {
  live section = router.segments().first() else ""

  // Replies and colleagues' changes show as they come in.
  task live { await Server.follow_changes() }

  <nav>
    <a href="/" aria-current={if @section is "" | "intakes" | "offers" { "page" }}>
      <Icon name={icons.chart_column}/>
      "Forecast"
    </a>
    <a href="/cooled" aria-current={if @section == "cooled" { "page" }}>
      <Icon name={icons.thermometer_snowflake}/>
      "Cooled"
    </a>
    <a href="/patterns" aria-current={if @section == "patterns" { "page" }}>
      <Icon name={icons.grid_2x2}/>
      "Patterns"
    </a>
    <a href="/people" aria-current={if @section == "people" { "page" }}>
      <Icon name={icons.users}/>
      "People"
    </a>
  </nav>
}

// Goes around the screens that a visitor can open.
pub view PublicLayout(children: view()) in Layout {
  <Doorway><div class="stack sign-in">children()</div></Doorway>
}

// Says what the app is, beside a visitor's form.
pub view Doorway(children: view()) {
  <div class="doorway">
    <aside>
      <Icon name={icons.graduation_cap}/>
      <p class="doorway-title">"Still planning to join?"</p>
      <p>"One question a month, from your offer to your first day."</p>
      <ul class="wide-only">
        <li><Icon name={icons.timer}/>"It takes a few seconds."</li>
        <li><Icon name={icons.lock}/>"No other graduate sees what you say."</li>
        <li><Icon name={icons.shield_check}/>"Missing a month never withdraws your offer."</li>
      </ul>
    </aside>
    <main>children()</main>
  </div>
}

// An input and its label. If what's typed is refused, Stet puts the reason after the label, inside
// the div.
pub view Field(label: Str, ...input) {<div><label>{label} <input .../></label></div>}
