import icons { Icon }
import ../rules/checkout { Checkout, Step }
import ../rules/money { dollars }
import ../rules/usage { Group }
import ../rules/wording
import ../state/document
import ./offer_badge { OfferBadge }

pub view StepList(checkout: Checkout) {
  <section class="panel" aria-label="Offer by offer">
    <header class="heading">
      <hgroup>
        <h2>"Offer by offer"</h2>
        <p>
          "The cart starts at {dollars(checkout.ledger.subtotal())}. Each offer works on what the last one left."
        </p>
      </hgroup>
    </header>
    <ol>
      for step in checkout.steps key step.offer.id {
        <StepRow step={step} groups={usage.groups(step, checkout.ledger)}/>
      }
    </ol>
  </section>
}

view StepRow(step: Step, groups: [Group]) {
  <li class="step color-{step.offer.color.name}" class.idle={step.outcome != :applied}>
    <header>
      <OfferBadge id={step.offer.id}/>
      <h3>{step.offer.name}</h3>
      <p class="result">
        if step.outcome == :applied {
          <b>{dollars(-step.saved)}</b>" leaves {dollars(step.to_pay)}"
        } else {
          "Didn't apply"
        }
      </p>
    </header>
    <div class="detail">
      if step.outcome != :applied {
        <p class="reason">{wording.outcome_text(document.shop, step.outcome)}</p>
      }
      if step.held_back_from is some(in_full) {
        <p class="reason">"Its limit held it back. It would have given {dollars(in_full)}."</p>
      }
      for at, group in groups key at { <ItemGroup group={group}/> }
    </div>
  </li>
}

view ItemGroup(group: Group) {
  <div
    class="group"
    class.bundle={group.fate is :bundled(_, _)}
    class.skipped={group.fate is :skipped(_)}
  >
    <small>
      if group.fate is :bundled(_, _) { <Icon name={icons.package}/> }
      {wording.fate_text(document.shop, group.fate)}
    </small>
    for entry in group.products key entry.thing.id {
      <span class="token">
        <span aria-hidden="true">"{entry.thing.emoji} "</span>
        <b>
          if entry.count > 1 { "{entry.count} × " } {entry.thing.name}
        </b>
      </span>
    }
  </div>
}
