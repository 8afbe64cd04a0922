import text_search
import widgets/combobox
import ../rules/product_draft { ProductDraft }
import ../state/document
import ./form_dialog { FormDialog }

pub view ProductEditor(start: ProductDraft, on.close) {
  var draft = start

  live categories =
    document.shop.categories().filter(it => text_search.contains(it, @draft.category))

  <FormDialog noun="product" start={start} draft={edit @draft} on.close={on.close()}>
    <div class="fields">
      <label>"Name" <input autofocus autocomplete="off" value={edit @draft.name}/></label>
      <label>
        "Category"
        <combobox.Combobox
          aria-label="Category"
          text={@draft.category}
          options={@categories}
          on.input={@draft.category = value}
          on.pick={@draft.category = value}
        >
          view row(category) { {category} }
        </combobox.Combobox>
      </label>
    </div>
    <div class="fields">
      <label>"Shelf price ($)" <input inputmode="decimal" value={edit @draft.price}/></label>
      <label>"Your cost ($)" <input inputmode="decimal" value={edit @draft.cost}/></label>
      <label>"Emoji" <input autocomplete="off" value={edit @draft.emoji}/></label>
    </div>
  </FormDialog>
}
