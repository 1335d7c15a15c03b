// What the screens share.
import avatar { Avatar }
import icons { Icon }
import widgets/dialog
import widgets/menus
import widgets/toasts
import ../../src/account
import ./sign_in { SignInAgain }

// Goes around every screen.
pub view Layout(children: view()) {
  <title>"Left Within Reach"</title>
  if Server.session_ended { <SignInAgain/> }

  // An invisible screen keeps its typing and its scroll position.
  <div class.signed-out={Server.session_ended}>children()</div>
  <dialog.ConfirmDialog/>
  <toasts.ToastList/>

  // The last title wins, and the screen's may be private.
  if Server.session_ended { <title>"Sign in again"</title> }
}

// Goes around a screen that's just one form.
pub view PlainLayout(children: view()) in Layout { <main class="flow narrow">children()</main> }

pub view Brand(words: Str = "Left Within Reach") {
  <a class="brand" href="/"><Icon name={icons.hand_heart}/><span>{words}</span></a>
}

pub view AccountMenu(name: Str) {
  <menus.Menu class="ghost" aria-label="Your account">
    view label() {
      <Avatar name={name}/><span class="wide-only">{name}</span>
    }
    <menus.MenuLink href="/homes">"All my homes"</menus.MenuLink>
    <menus.MenuLink href="/account">"Change password"</menus.MenuLink>
    <menus.MenuItem on.click={Server.sign_out("/")}>"Sign out"</menus.MenuItem>
  </menus.Menu>
}

// An input and its label. If what's typed is refused, Stet puts the reason after the label, inside
// the div.
pub view Field(label: Str, ...input) {<div><label>{label} <input .../></label></div>}

// A dialog with a heading.
pub view Modal(title: Str, on.close, children: view()) {
  <dialog.Dialog class="modal" aria-label={title} on.close={on.close()}>
    <h2>{title}</h2>
    children()
  </dialog.Dialog>
}

// Asks before something is removed.
pub fn confirm_removal(name: Str, detail: Str = "") -> Bool {
  await dialog.confirm(
    "Remove {name}?",
    detail: detail,
    accept: "Yes, remove",
    is_destructive: true,
  )
}
