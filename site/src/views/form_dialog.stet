import browser
import widgets/dialog
import ../rules/form { Draft }
import ../state/document
import ./leave_guard { LeaveGuard }

// All of a form but its fields. It asks before Escape or leaving the page drops its changes, and is
// an AlertDialog so that a stray click outside doesn't.
pub view FormDialog<T: Draft>(noun: Str, start: T, edit draft: T, children: view(), on.close) {
  var advice = ""
  var is_asking = false

  live is_changed = @draft != start

  fn save() {
    document.change(shop => @draft.save(edit shop)) catch incomplete {
      @advice = incomplete.advice
      return
    }

    on.close()
  }

  fn delete() {
    document.change(shop => start.delete_original(edit shop))
    on.close()
  }

  fn escape() {
    // Text that isn't a number, or that hasn't been picked, is in its field but not in the draft.
    has_loose_text = not Window.find("dialog.editor input:invalid", "").is_empty()
    if @is_changed or has_loose_text { @is_asking = true } else { on.close() }
  }

  title: Text = if start.is_new() { "New {noun}" } else { "Edit {noun}" }

  <dialog.AlertDialog class="editor" aria-label={title} on.close={escape()}>
    <form on.submit={save()} on.input={@advice = ""}>
      <h2>{title}</h2>
      children()
      <footer>
        if start.has_original_in(document.shop) {
          <button type="button" class="ghost danger" on.click={delete()}>"Delete {noun}"</button>
        } else if not start.is_new() {
          <p class="alert warning" role="alert">
            "Another tab has changed or deleted this {noun}, so saving will add yours as a new one."
          </p>
        }
        <p class="advice danger" role="alert">{@advice}</p>
        <button type="button" on.click={on.close()}>"Cancel"</button>
        <button class="primary">"Save {noun}"</button>
      </footer>
    </form>
  </dialog.AlertDialog>
  if @is_asking {
    <Question on.keep={@is_asking = false} on.discard={on.close()}/>
  }
  if @is_changed { <LeaveGuard/> }
}

// Escape is prevented here, or Chromium may pass it on to the form's dialog, which would ask again.
view Question(on.keep, on.discard) {
  <dialog.AlertDialog
    aria-label="Discard your changes?"
    on.close={on.keep()}
    on.keydown.escape.prevent={on.keep()}
  >
    <h2>"Discard your changes?"</h2>
    <footer>
      // After an on.click, Stet would clear any number in the form that's mistyped.
      <button autofocus on.mount={element.on_click(_ => on.keep())}>"Keep editing"</button>
      <button class="primary danger" on.click={on.discard()}>"Discard"</button>
    </footer>
  </dialog.AlertDialog>
}
