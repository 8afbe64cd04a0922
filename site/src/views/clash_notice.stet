import ../state/document
import ../state/files

pub view ClashNotice() {
  if not document.has_clash { return }

  <div class="clash alert warning screen-only" role="alert">
    <p>
      <b>"Another tab has saved since this one couldn't. "</b>
      "Nothing here is saved until you choose which shop to keep. The one that you don't keep is lost, so download it first if you may want it."
    </p>
    <button on.click={files.download()}>"Download this tab's shop"</button>
    <button on.click={document.keep_this_tabs_shop()}>"Keep this tab's shop"</button>
    <button on.click={document.keep_other_tabs_shop()}>"Keep the other tab's shop"</button>
  </div>
}
