import icons { Icon }
import uploads
import widgets/dialog
import ../state/imports

pub view ImportButton(label: Str, on.file: File) {
  <uploads.FileButton accept=".csv" multiple={false} on.files={for file in value { on.file(file) }}>
    <Icon name={icons.upload}/>{label}
  </uploads.FileButton>
}

// It's an AlertDialog so that the list is still there after a click back from the spreadsheet.
pub view RefusalDialog() {
  refused = imports.refused else return

  <dialog.AlertDialog class="refusal" aria-label="Not imported" on.close={imports.dismiss()}>
    <h2>"{refused.name} wasn't imported"</h2>
    <p class="muted">"Nothing has changed. Mend the file, and import it again."</p>
    <ul class="mistakes" tabindex="0" aria-label="Mistakes">
      for at, mistake in refused.refusal.listed key at {
        <li>
          if mistake.row is some(row) { <b>"Row {row}: "</b> }
          {mistake.problem}
        </li>
      }
    </ul>
    if refused.refusal.unlisted > 0 {
      <p>"And {refused.refusal.unlisted.with_noun("more mistake", "more mistakes")}."</p>
    }
    <footer><button class="primary" autofocus on.click={imports.dismiss()}>"Close"</button></footer>
  </dialog.AlertDialog>
}
