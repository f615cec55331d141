// The frames that go around the screens.
import avatar { Avatar }
import icons { Icon }
import router
import widgets/dialog
import widgets/menus
import widgets/toasts
import widgets/tooltips
import ../../src/account
import ../../src/homes
import ./sign_in { SignInAgain }

// Goes around every screen.
pub view Layout(children: view()) {
  <title>"Meters Down the Block"</title>
  if Server.session_ended { <SignInAgain/> }

  // An invisible screen keeps its typing and its scroll position.
  <div class.signed-out={Server.session_ended}>children()</div>
  <dialog.ConfirmDialog/>
  <toasts.ToastList/>
  <tooltips.Tooltips delay={50ms}/>

  // The last title wins, and the screen's may be private.
  if Server.session_ended { <title>"Sign in again"</title> }
}

// Goes around the screens that need no account.
pub view PlainLayout(children: view()) in Layout { <main class="flow narrow">children()</main> }

// Goes around the screens that need an account.
pub view Shell(children: view()) in Layout {
  live name = await Server.account.my_name()
  live is_organizer = await Server.account.is_organizer()
  live has_home = await Server.homes.has_one()

  task live { await Server.follow_changes() }

  <div class="shell">
    <header>
      <a class="brand" href="/"><Icon name={icons.zap}/>"Meters Down the Block"</a>
      <nav>
        <a href="/" aria-current={current("")}><Icon name={icons.chart_line}/>"Overview"</a>
        if @has_home {
          <a href="/readings" aria-current={current("readings")}>
            <Icon name={icons.gauge}/>"Readings"
          </a>
          <a href="/projects" aria-current={current("projects")}>
            <Icon name={icons.hammer}/>"Projects"
          </a>
          <a href="/home" aria-current={current("home")}><Icon name={icons.house}/>"Your home"</a>
        }
        if @is_organizer {
          <a href="/club" aria-current={current("club")}><Icon name={icons.layout_grid}/>"Club"</a>
          <a href="/people" aria-current={current("people")}><Icon name={icons.users}/>"People"</a>
        }
      </nav>
      <div class="row">
        <menus.Menu aria-label="Account" class="ghost icon">
          view label() { <Avatar name={@name}/> }
          <menus.MenuLink href="/account">"Your account"</menus.MenuLink>
          <menus.MenuItem on.click={Server.sign_out("/")}>"Sign out"</menus.MenuItem>
        </menus.Menu>
      </div>
    </header>
    <main class="flow">children()</main>
  </div>
}

fn current(section: Str) -> Literal? {
  if (router.segments().first() else "") == section { "page" } else { none }
}

// An input and its label. If what's typed is refused, Stet puts the reason after the label, inside
// the div.
pub view Field(label: Str, ...input) {<div><label>{label} <input .../></label></div>}
