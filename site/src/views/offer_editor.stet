import ../rules/offer_draft { OfferDraft }
import ./form_dialog { FormDialog }
import ./offer_fields { ConditionFields, PairFields, RewardFields }

pub view OfferEditor(start: OfferDraft, on.close) {
  var draft = start

  <FormDialog noun="offer" start={start} draft={edit @draft} on.close={on.close()}>
    <label>
      "Name"
      <input
        autofocus
        autocomplete="off"
        placeholder="As it will read on the receipt"
        value={edit @draft.name}
      />
    </label>
    <RewardFields draft={edit @draft}/>
    <ConditionFields draft={edit @draft}/>
    if not @draft.pairs.is_empty() { <PairFields draft={edit @draft}/> }
  </FormDialog>
}
