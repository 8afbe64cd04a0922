import text_search
import widgets/combobox { Option }
import ../rules/catalog { Target }
import ../rules/wording
import ../state/document

// A field for any mix of categories and products. Its pattern stops the form while there's text
// that hasn't been picked, which a save would drop.
pub view TargetPicker(label: Str, edit targets: List<Target>, offers_everything: Bool = true) {
  var search = ""

  live choices = all_targets().filter(it => offers_everything or it != :everything)

  fn choose(options: [Option]) {
    known = @targets + @choices
    picked =
      options.filter_map(option => known.first_where(it => option_for(it).value == option.value))

    // Beside the whole shop, any other choice would mean nothing, so the newer of the two wins.
    @targets = if picked.last() == :everything {
      [:everything]
    } else {
      picked.filter(it => it != :everything)
    }
  }

  <div class="picker">
    <span aria-hidden="true">{label}</span>
    <combobox.MultiSelect
      aria-label={label}
      placeholder="Category or product"
      pattern=" *"
      title="Pick from the list, or clear what you've typed."
      chosen={@targets.map(it => option_for(it))}
      options={@choices
        .map(it => option_for(it))
        .filter(it => text_search.contains(it.label, @search))}
      on.search={@search = value}
      on.change={choose(value)}
    />
  </div>
}

fn all_targets() -> List<Target> {
  categories = document.shop.categories().map(name => Target.category(name))
  [Target.everything] + categories + document.shop.products.map(it => Target.product(it.id))
}

fn option_for(target: Target) -> Option {
  match target {
    :everything => Option { value: "everything", label: "The whole shop" }
    :category(name) => Option { value: "category {name}", label: "All of {name}" }
    :product(id) => Option {
      value: "product {Int(id)}",
      label: wording.target_name(document.shop, target),
    }
  }
}
