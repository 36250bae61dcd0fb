// What the screens share.
import avatar { Avatar }
import drafts
import icons { Icon }
import router
import widgets/dialog
import widgets/toasts
import widgets/tooltips
import ../../src/account
import ./sign_in { SignInAgain }

// Goes around every screen.
pub view Layout(children: view()) {
  <title>"Carryover"</title>
  if Server.session_ended { <SignInAgain/> }

  // An invisible screen keeps its typing and its scroll position.
  <div class.signed-out={Server.session_ended}>children()</div>

  // The last title wins, and the screen's may be private.
  if Server.session_ended { <title>"Sign in again"</title> }
}

// Goes around the small screens that need no account.
pub view Doorway(children: view()) in Layout { <main class="flow narrow">children()</main> }

// Goes around the screens that need an account.
pub view Shell(children: view()) in Layout {
  live name = await Server.account.my_name()
  live section = router.segments().first() else "courses"

  task live { await Server.follow_changes() }

  <div class="shell">
    <header>
      <a class="brand" href="/"><Icon name={icons.route}/>"Carryover"</a>
      <nav>
        <a href="/" aria-current={if @section == "courses" { "page" }}>
          <Icon name={icons.graduation_cap}/>
          "Learn"
        </a>
        <a href="/teach" aria-current={if @section == "teach" { "page" }}>
          <Icon name={icons.pencil_ruler}/>
          "Teach"
        </a>
      </nav>
      <div class="row">
        <a class="account-link" href="/account" aria-label="Your account">
          <Avatar name={@name}/>
          <span class="wide-only">{@name}</span>
        </a>
        <button class="ghost small" on.click={Server.sign_out("/")}>"Sign out"</button>
      </div>
    </header>
    <main class="flow">children()<drafts.UnsavedDrafts/></main>
  </div>
  <dialog.ConfirmDialog/>
  <toasts.ToastList class="notices"/>
  <tooltips.Tooltips/>
}

// An input and its label. If what's typed is refused, Stet puts the reason after the label, inside
// the div.
pub view Field(label: Str, ...input) {<div><label>{label} <input .../></label></div>}

// A dialog that holds a form. A click outside doesn't close it, since that's easily a slip.
pub view FormDialog(title: Str, on.close, children: view()) {
  <dialog.AlertDialog class="form-dialog" aria-label={title} on.close={on.close()}>
    <h2>{title}</h2>
    children()
  </dialog.AlertDialog>
}

pub view FormButtons(accept: Str, on.cancel) {
  <footer>
    <button
      type="button"
      on.click={
        form.reset()
        on.cancel()
      }
    >
      "Cancel"
    </button>
    <button class="primary">{accept}</button>
  </footer>
}
