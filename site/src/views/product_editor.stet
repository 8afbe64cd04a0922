import text_search
import widgets/combobox
import ../rules/catalog { ProductId }
import ../rules/product_draft { ProductDraft }
import ../state/document
import ./form_dialog { FormDialog }

pub view ProductEditor(start: ProductDraft, on.close) {
  var draft = start
  var advice = ""

  live replaced = @draft.replaces(document.shop)
  live categories =
    document.shop.categories().filter(it => text_search.contains(it, @draft.category))

  fn save() {
    document.change(shop => @draft.save(edit shop)) catch incomplete {
      @advice = incomplete.advice
      return
    }

    on.close()
  }

  fn remove(id: ProductId) {
    document.change(shop => shop.remove_product(id))
    on.close()
  }

  title = if start.original is none { "New product" } else { "Edit product" }

  <FormDialog title={title} is_changed={@draft != start} on.close={on.close()}>
    <form on.submit={save()} on.input={@advice = ""}>
      <h2>{title}</h2>
      <div class="fields">
        <label>"Name" <input autofocus autocomplete="off" value={edit @draft.name}/></label>
        <label>
          "Category"
          <combobox.Combobox
            aria-label="Category"
            text={@draft.category}
            options={@categories}
            on.input={@draft.category = value}
            on.pick={@draft.category = value}
          >
            view row(category) { {category} }
          </combobox.Combobox>
        </label>
      </div>
      <div class="fields">
        <label>"Shelf price ($)" <input inputmode="decimal" value={edit @draft.price}/></label>
        <label>"Your cost ($)" <input inputmode="decimal" value={edit @draft.cost}/></label>
        <label>"Emoji" <input autocomplete="off" value={edit @draft.emoji}/></label>
      </div>
      <footer>
        if start.original is not none and @replaced is none {
          <p class="alert warning" role="alert">
            "Another tab has changed or deleted this product, so saving will add yours as a new one."
          </p>
        }
        if @replaced is some(product) {
          <button type="button" class="ghost danger" on.click={remove(product.id)}>
            "Delete product"
          </button>
        }
        <p class="advice danger" role="alert">{@advice}</p>
        <button type="button" on.click={on.close()}>"Cancel"</button>
        <button class="primary">"Save product"</button>
      </footer>
    </form>
  </FormDialog>
}
