// The three parts of the offer form.
import icons { Icon }
import ../rules/offer_draft { ConditionDraft, ConditionKind, OfferDraft, RewardDraft, RewardKind }
import ../rules/pairings { Pairing }
import ../rules/wording
import ../state/document
import ./offer_badge { OfferBadge }
import ./target_picker { TargetPicker }

pub view RewardFields(edit draft: OfferDraft) {
  <fieldset>
    <legend>"Reward"</legend>
    <div class="kinds">
      for kind in RewardKind.all {
        <button
          type="button"
          class="plain"
          aria-label={kind.label}
          aria-pressed={@draft.reward.kind == kind}
          on.click={@draft.reward.kind = kind}
        >
          <strong>{kind.label}</strong><small>{kind.example}</small>
        </button>
      }
    </div>
    <div class="fields">
      <RewardSettings reward={edit @draft.reward} key={@draft.reward.kind}/>
      <label>
        "Limit ($)"
        <input
          inputmode="decimal"
          autocomplete="off"
          placeholder="No limit"
          value={edit @draft.limit}
        />
      </label>
    </div>
    <div class="fields">
      <TargetPicker
        label={if @draft.reward.kind == :add_on { "Buy from" } else { "Applies to" }}
        targets={edit @draft.targets}
      />
      if @draft.reward.kind == :add_on {
        <TargetPicker label="Add-on from" targets={edit @draft.reward.extras}/>
      }
      <TargetPicker label="Except" targets={edit @draft.exceptions} offers_everything={false}/>
    </div>
  </fieldset>
}

view RewardSettings(edit reward: RewardDraft) {
  match @reward.kind {
    :percent_off => <label>
      "Percentage" <input inputmode="numeric" value={edit @reward.percent}/>
    </label>
    :amount_off_each | :amount_off => <label>
      "Amount ($)" <input inputmode="decimal" value={edit @reward.amount}/>
    </label>
    :multibuy => {
      <label>"Pay for" <input inputmode="numeric" value={edit @reward.count}/></label>
      <label>
        "Get free (the cheapest)" <input inputmode="numeric" value={edit @reward.free}/>
      </label>
    }
    :bundle_price => {
      <label>"Items in a bundle" <input inputmode="numeric" value={edit @reward.count}/></label>
      <label>
        "Price of a bundle ($)" <input inputmode="decimal" value={edit @reward.amount}/>
      </label>
    }
    :add_on => {
      <label>"Items to buy" <input inputmode="numeric" value={edit @reward.count}/></label>
      <label>
        "Percentage off one add-on" <input inputmode="numeric" value={edit @reward.percent}/>
      </label>
    }
  }
}

pub view ConditionFields(edit draft: OfferDraft) {
  <fieldset tabindex="-1">
    <legend>
      "Conditions "
      <small>
        if @draft.conditions.is_empty() {
          "With none, every cart qualifies."
        } else {
          "A cart has to meet them all."
        }
      </small>
    </legend>
    for at, condition in @draft.conditions {
      <div class="condition">
        <div class="fields"><ConditionSettings condition={edit @draft.conditions[at]}/></div>
        <button
          type="button"
          class="ghost icon"
          aria-label="Remove condition {at + 1}"
          on.click={@draft.conditions.retain(it => it.number != condition.number)}
        >
          <Icon name={icons.x}/>
        </button>
      </div>
    }
    <div class="adders">
      for kind in ConditionKind.all {
        <button type="button" class="small" on.click={@draft.add_condition(kind)}>
          <Icon name={icons.plus}/>{kind.label}
        </button>
      }
    </div>
  </fieldset>
}

view ConditionSettings(edit condition: ConditionDraft) {
  match @condition.kind {
    :coupon => <label>
      "Code" <input class="code" autocomplete="off" value={edit @condition.code}/>
    </label>
    :spend => {
      <label>"Spend at least ($)" <input inputmode="decimal" value={edit @condition.least}/></label>
      <label>
        "Counted"
        <select value={edit @condition.basis}>
          <option value="after_earlier_offers">"After earlier offers"</option>
          <option value="at_shelf_prices">"At shelf prices"</option>
        </select>
      </label>
    }
    :contains => {
      <label>"At least this many" <input inputmode="numeric" value={edit @condition.count}/></label>
      <TargetPicker label="From" targets={edit @condition.targets}/>
    }
    :member => <p>"The shopper has to be a member."</p>
  }
}

pub view PairFields(edit draft: OfferDraft) {
  live in_doubt = @draft.pairs_in_doubt(document.shop)

  <fieldset>
    <legend>
      "Combines with " <small>"Stack shares items. Separate shares only the cart."</small>
    </legend>
    for at, pair in @draft.pairs key at {
      name = wording.offer_name(document.shop, pair.other_id())
      <div class="partner">
        <OfferBadge id={pair.other_id()}/>
        <span>
          {name} if @in_doubt.has(pair) { " (choose again)" }
        </span>
        <div class="segmented" role="group" aria-label={name}>
          for pairing in Pairing.all {
            <button
              type="button"
              class="small"
              aria-label="{name}: {pairing.label}"
              aria-pressed={pair.pairing == pairing and not @in_doubt.has(pair)}
              on.click={@draft.pairs[at].choose(pairing, document.shop)}
            >
              {pairing.label}
            </button>
          }
        </div>
      </div>
    }
  </fieldset>
}
