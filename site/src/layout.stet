// What the screens share.
import avatar { Avatar }
import icons { Icon }
import widgets/dialog
import widgets/menus
import widgets/toasts
import ../../src/account
import ./sign_in { SignInAgain }

pub const app_name = "Whatever Happened to Them"

// Goes around every screen.
pub view Layout(children: view()) {
  <title>{app_name}</title>
  if Server.session_ended { <SignInAgain/> }

  // An invisible screen keeps its typing and its scroll position.
  <div class.signed-out={Server.session_ended}>
    children()
    <dialog.ConfirmDialog/>
    <toasts.ToastList class="toasts"/>
  </div>

  // The last title wins, and the screen's may be private.
  if Server.session_ended { <title>"Sign in again"</title> }
}

// Goes around a short form that needs no account.
pub view Narrow(children: view()) in Layout { <main class="flow narrow">children()</main> }

// Goes around the screens that need an account, and aren't about one company.
pub view HomeLayout(children: view()) in Layout {
  live name = await Server.account.my_name()

  <Shell user_name={@name}>
    view bar() {
      <a class="brand" href="/"><Icon name={icons.circle_dashed}/><span>{app_name}</span></a>
    }
    children()
  </Shell>
}

// The frame for someone who is signed in. It keeps their screen up to date with what others do.
pub view Shell(user_name: Str, bar: view(), children: view()) {
  task live { await Server.follow_changes() }

  <div class="shell">
    <header>
      bar()
      <div class="row end">
        <menus.Menu class="ghost" aria-label="Your menu">
          view label() {
            <Avatar name={user_name}/>
            <span class="wide-only user-name">{user_name}</span>
          }
          <menus.MenuLink href="/">"Your companies"</menus.MenuLink>
          <menus.MenuLink href="/account">"Your account"</menus.MenuLink>
          <menus.MenuItem on.click={Server.sign_out("/")}>"Sign out"</menus.MenuItem>
        </menus.Menu>
      </div>
    </header>
    <main class="flow">children()</main>
  </div>
}

// An input and its label. If what's typed is refused, Stet puts the reason after the label, inside
// the div.
pub view Field(label: Str, ...input) {<div><label>{label} <input .../></label></div>}

// A browser refuses an address such as josé@example.com, so that has to be left to the server. The
// form passes `skips_checks` on as its `novalidate`.
pub view EmailField(edit skips_checks: Bool, ...input) {
  <Field
    label="Email"
    name="email"
    type="email"
    required
    on.input={@skips_checks = value.bytes.any(byte => byte >= 128)}
    ...
  />
}
