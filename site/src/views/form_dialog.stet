import browser
import widgets/dialog
import ./leave_guard { LeaveGuard }

// The dialog round a form, which asks before Escape or leaving the page drops its changes. It's an
// AlertDialog so that a stray click outside doesn't.
pub view FormDialog(title: Str, is_changed: Bool, children: view(), on.close) {
  var is_asking = false

  fn escape() {
    // Text that isn't a number, or that hasn't been picked, is in its field but not in the draft.
    has_loose_text = not Window.find("dialog.editor input:invalid", "").is_empty()
    if is_changed or has_loose_text { @is_asking = true } else { on.close() }
  }

  <dialog.AlertDialog class="editor" aria-label={title} on.close={escape()}>
    children()
  </dialog.AlertDialog>
  if @is_asking {
    <Question on.keep={@is_asking = false} on.discard={on.close()}/>
  }
  if is_changed { <LeaveGuard/> }
}

// Escape is prevented here, or Chromium may pass it on to the form's dialog, which would ask again.
view Question(on.keep, on.discard) {
  <dialog.AlertDialog
    aria-label="Discard your changes?"
    on.close={on.keep()}
    on.keydown.escape.prevent={on.keep()}
  >
    <h2>"Discard your changes?"</h2>
    <footer>
      // After an on.click, Stet would clear any number in the form that's mistyped.
      <button autofocus on.mount={element.on_click(_ => on.keep())}>"Keep editing"</button>
      <button class="primary danger" on.click={on.discard()}>"Discard"</button>
    </footer>
  </dialog.AlertDialog>
}
