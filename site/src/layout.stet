// What the screens share.
import form_state
import icons { Icon }
import widgets/dialog
import widgets/toasts
import widgets/tooltips
import ../../src/account
import ./navigation { Navigation, keeping_viewpoint }
import ./notice_cover { NoticeCover }
import ./sign_in { SignInAgain }

// Goes around every screen.
pub view Layout(children: view()) {
  <title>"Saltmarch Standings"</title>
  if Server.session_ended { <SignInAgain/> }
  <NoticeCover/>

  // An invisible screen keeps its typing and its scroll position.
  <div class.signed-out={Server.session_ended}>children()</div>
  <dialog.ConfirmDialog/>
  <toasts.ToastList/>
  <tooltips.Tooltips/>

  // The last title wins, and the screen's may be private.
  if Server.session_ended { <title>"Sign in again"</title> }
}

// Goes around the screens that need no account.
pub view Doorway(children: view()) in Layout { <main class="flow narrow">children()</main> }

// Goes around the screens that need an account.
pub view Shell(children: view()) in Layout {
  live me = await Server.account.me()

  task live { await Server.follow_changes() }

  <div class="shell">
    <header>
      <a class="brand" href={keeping_viewpoint("/")}><Icon name={icons.anchor}/>"Saltmarch"</a>
      <Navigation is_game_master={@me.is_game_master}/>
      <div class="row">
        <a class="account" href={keeping_viewpoint("/account")}>{@me.name}</a>
        <button class="ghost small" on.click={Server.sign_out("/")}>"Sign out"</button>
      </div>
    </header>
    children()
  </div>
}

// An input and its label. If what's typed is refused, Stet puts the reason after the label, inside
// the div.
pub view Field(label: Str, ...input) {<div><label>{label} <input .../></label></div>}

// A dialog around the form whose id is `form_id`. Escape or a click outside may be a slip, so it
// asks before it throws anything away.
pub view FormDialog(form_id: Str, label: Str, on.close, children: view(), is_roomy: Bool = false) {
  fn dismiss() {
    if not form_state.is_dirty(form_id)
        or await dialog.confirm(
          "Discard what you've entered?",
          accept: "Discard",
          decline: "Keep editing",
          is_destructive: true,
        ) {
      await on.close()
    }
  }

  <dialog.Dialog class.roomy={is_roomy} aria-label={label} on.close={await dismiss()}>
    children()
  </dialog.Dialog>
}

// The foot of a form that's in a dialog.
pub view FormButtons(on.cancel, action: Str = "Save") {
  <footer>
    <button type="button" on.click={on.cancel()}>"Cancel"</button>
    <button class="primary">{action}</button>
  </footer>
}
