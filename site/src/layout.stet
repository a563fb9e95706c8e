// What the screens share.
import avatar { Avatar }
import icons { Icon }
import router
import widgets/dialog
import widgets/menus
import widgets/toasts
import ../../src/account { Profile }
import ./sign_in { SignInAgain }

// Goes around every screen.
pub view Layout(children: view()) {
  live viewer = await Server.account.viewer()

  task live { await Server.follow_changes() }

  <title>"Trail Trouble"</title>
  if Server.session_ended { <SignInAgain/> }

  // An invisible screen keeps its typing and its scroll position.
  <div class="shell" class.signed-out={Server.session_ended}>
    <TopBar viewer={@viewer}/>
    <main class="flow">children()</main>
  </div>
  <dialog.ConfirmDialog/>
  <toasts.ToastList/>

  // The last title wins, and the screen's may be private.
  if Server.session_ended { <title>"Sign in again"</title> }
}

// A narrower column, for a screen that's one form.
pub view FormLayout(children: view()) in Layout { <div class="stack form-column">children()</div> }

view TopBar(viewer: Profile?) {
  <header>
    <a class="brand" href="/"><Icon name={icons.mountain}/>"Trail Trouble"</a>
    <nav>
      <a href="/" aria-current={if is_in(["", "walks"]) { "page" }}>
        <Icon name={icons.route}/>"Walks"
      </a>
      <a href="/trouble" aria-current={if is_in(["trouble"]) { "page" }}>
        <Icon name={icons.triangle_alert}/>"Trouble"
      </a>
      <a href="/logbook" aria-current={if is_in(["logbook"]) { "page" }}>
        <Icon name={icons.notebook_pen}/>"Logbook"
      </a>
      <a href="/guide" aria-current={if is_in(["guide"]) { "page" }}>
        <Icon name={icons.signpost}/>"Guide"
      </a>
    </nav>
    <div class="row">
      if viewer is some(profile) {
        <AccountMenu profile={profile}/>
      } else {
        <a class="button small" href="/sign-in">"Sign in or join"</a>
      }
    </div>
  </header>
}

// Whether the address begins with one of these segments.
fn is_in(areas: [Str]) -> Bool { areas.has(router.segments().first() else "") }

view AccountMenu(profile: Profile) {
  <menus.Menu aria-label="Your menu" class="ghost">
    view label() {
      <Avatar name={profile.name}/>
      <span class="wide-only">{profile.name}</span>
    }
    <menus.MenuLink href="/account">"Your account"</menus.MenuLink>
    if profile.is_steward { <menus.MenuLink href="/people">"People"</menus.MenuLink> }
    <menus.MenuItem on.click={Server.sign_out("/")}>"Sign out"</menus.MenuItem>
  </menus.Menu>
}

// An input and its label. If what's typed is refused, Stet puts the reason after the label, inside
// the div.
pub view Field(label: Str, ...input) {<div><label>{label} <input .../></label></div>}
