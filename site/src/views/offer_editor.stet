import ../rules/offer { OfferId }
import ../rules/offer_draft { OfferDraft }
import ../state/document
import ./form_dialog { FormDialog }
import ./offer_fields { ConditionFields, LinkFields, RewardFields }

pub view OfferEditor(start: OfferDraft, on.close) {
  var draft = start
  var advice = ""

  live replaced = @draft.replaces(document.shop)

  fn save() {
    document.change(shop => @draft.save(edit shop)) catch incomplete {
      @advice = incomplete.advice
      return
    }

    on.close()
  }

  fn remove(id: OfferId) {
    document.change(shop => shop.remove_offer(id))
    on.close()
  }

  title = if start.original is none { "New offer" } else { "Edit offer" }

  <FormDialog title={title} is_changed={@draft != start} on.close={on.close()}>
    <form on.submit={save()} on.input={@advice = ""}>
      <h2>{title}</h2>
      <label>
        "Name"
        <input
          autofocus
          autocomplete="off"
          placeholder="As it will read on the receipt"
          value={edit @draft.name}
        />
      </label>
      <RewardFields draft={edit @draft}/>
      <ConditionFields draft={edit @draft}/>
      if not @draft.links.is_empty() { <LinkFields draft={edit @draft}/> }
      <footer>
        if start.original is not none and @replaced is none {
          <p class="alert warning" role="alert">
            "Another tab has changed or deleted this offer, so saving will add yours as a new one."
          </p>
        }
        if @replaced is some(offer) {
          <button type="button" class="ghost danger" on.click={remove(offer.id)}>
            "Delete offer"
          </button>
        }
        <p class="advice danger" role="alert">{@advice}</p>
        <button type="button" on.click={on.close()}>"Cancel"</button>
        <button class="primary">"Save offer"</button>
      </footer>
    </form>
  </FormDialog>
}
