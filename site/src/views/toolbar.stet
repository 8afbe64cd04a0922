import icons { Icon }
import uploads
import widgets/menus
import ../state/document
import ../state/files

pub view Toolbar() {
  <div class="toolbar">
    <button
      class="ghost icon"
      aria-label="Undo"
      data-tip="Undo"
      disabled={not document.can_undo}
      on.click={document.step_back()}
    >
      <Icon name={icons.undo_2}/>
    </button>
    <button
      class="ghost icon"
      aria-label="Redo"
      data-tip="Redo"
      disabled={not document.can_redo}
      on.click={document.step_forward()}
    >
      <Icon name={icons.redo_2}/>
    </button>
    <uploads.FileButton
      class="ghost icon"
      aria-label="Open a shop file"
      data-tip="Open a shop file"
      accept=".json"
      multiple={false}
      on.files={for file in value { files.open(file) }}
    >
      <Icon name={icons.folder_open}/>
    </uploads.FileButton>
    <menus.Menu class="ghost">
      view label() { "Shop" <Icon name={icons.chevron_down}/> }
      <menus.MenuItem on.click={files.download()}>"Download as a file"</menus.MenuItem>
      <menus.MenuItem on.click={files.start_empty()}>"Start an empty shop"</menus.MenuItem>
      <menus.MenuItem on.click={files.restore_example()}>"Go back to the example"</menus.MenuItem>
    </menus.Menu>
  </div>
}
