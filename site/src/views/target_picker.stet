import text_search
import widgets/combobox { Option }
import ../rules/catalog { Target }
import ../rules/pick { Pick, key_of, label_of, picks_of, whole_shop }
import ../state/document

// A field for any mix of categories and products. Its pattern stops the form while there's text
// that hasn't been picked, which a save would drop.
pub view TargetPicker(
  label: Str,
  edit targets: List<Pick<Target>>,
  offers_everything: Bool = true,
) {
  var search = ""

  live choices =
    picks_of(all_targets(), document.shop).filter(it => offers_everything or it != whole_shop)

  fn choose(options: [Option]) {
    known = @targets + @choices
    var picked = List<Pick<Target>>()
    for pick in options.filter_map(option => known.first_where(it => key_of(it) == option.value)) {
      // Picking a renamed product takes the place of the pick under its old name.
      picked.retain(it => not it.is_of_same_thing(pick))
      picked.push(pick)
    }

    // Beside the whole shop, any other choice would mean nothing, so the newer of the two wins.
    @targets = if picked.last() == whole_shop {
      [whole_shop]
    } else {
      picked.filter(it => it != whole_shop)
    }
  }

  <div class="picker">
    <span aria-hidden="true">{label}</span>
    <combobox.MultiSelect
      aria-label={label}
      placeholder="Category or product"
      pattern=" *"
      title="Pick from the list, or clear what you've typed."
      chosen={@targets.map(it => option_for(it))}
      options={@choices
        .map(it => option_for(it))
        .filter(it => text_search.contains(it.label, @search))}
      on.search={@search = value}
      on.change={choose(value)}
    />
  </div>
}

fn all_targets() -> List<Target> {
  categories = document.shop.categories().map(name => Target.category(name))
  [Target.everything] + categories + document.shop.products.map(it => Target.product(it.id))
}

fn option_for(pick: Pick<Target>) -> Option {
  Option { value: key_of(pick), label: label_of(pick, document.shop) }
}
