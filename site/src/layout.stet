// What the screens share.
import avatar { Avatar }
import icons { Icon }
import widgets/dialog
import widgets/menus
import widgets/toasts
import widgets/tooltips
import ../../src/account
import ./sign_in { SignInAgain }
import ./sign_out { sign_out }

// Goes around every screen.
pub view Layout(children: view()) {
  <title>"Give the Viola a Turn"</title>
  if Server.session_ended { <SignInAgain/> }

  // An invisible screen keeps its typing and its scroll position.
  <div class.signed-out={Server.session_ended}>
    children()
    <dialog.ConfirmDialog/>
    <toasts.ToastList/>
    <tooltips.Tooltips/>
  </div>

  // The last title wins, and the screen's may be private.
  if Server.session_ended { <title>"Sign in again"</title> }
}

// Goes around a screen that's just a form or a message.
pub view NarrowLayout(children: view()) in Layout { <main class="flow narrow">children()</main> }

// The top bar and the page below it, for someone who is signed in.
pub view Frame(user_name: Str, links: view(), children: view()) {
  task live { await Server.follow_changes() }

  <div class="shell">
    <header>
      <a class="brand" href="/"><Icon name={icons.music}/>"Give the Viola a Turn"</a>
      links()
      <div class="row end">
        <menus.Menu class="ghost" aria-label="Your account">
          view label() {
            <Avatar name={user_name}/>
            <span class="wide-only">{user_name}</span>
          }
          <menus.MenuLink href="/">"Your quartets"</menus.MenuLink>
          <menus.MenuLink href="/account">"Account settings"</menus.MenuLink>
          <menus.MenuItem on.click={await sign_out()}>"Sign out"</menus.MenuItem>
        </menus.Menu>
      </div>
    </header>
    <main class="flow">children()</main>
  </div>
}

// Goes around the screens that aren't about one of the user's quartets.
pub view HomeLayout(children: view()) in Layout {
  live name = await Server.account.my_name()

  <Frame user_name={@name}>children()</Frame>
}

// An input and its label. If what's typed is refused, Stet puts the reason after the label, inside
// the div.
pub view Field(label: Str, ...input) {<div><label>{label} <input .../></label></div>}
