// Something that was picked in an offer's form. An id alone won't do there, since another tab may
// open a shop in which it's some other product's. So a pick has the name that it was made under,
// and only becomes a target by way of `confirmed`.
import ./catalog { Target }
import ./form { Incomplete }
import ./shop { Shop }
import ./wording { target_name }

pub type Pick { target: Target, name: Text }

pub const whole_shop = Pick.of(:everything, Shop.empty())

pub fn Pick.of(target: Target, shop: Shop) -> Pick {
  Pick { target, name: target_name(shop, target) }
}

pub fn picks_of(targets: [Target], shop: Shop) -> List<Pick> {
  targets.map(it => Pick.of(it, shop))
}

// Its product may have been renamed, or replaced. One that's simply gone is in no doubt.
pub fn Pick.is_in_doubt(self, shop: Shop) -> Bool {
  @target is :product(id) and shop.product(id) is some(product) and product.name != @name
}

pub fn Pick.has_same_target(self, other: Pick) -> Bool { @target == other.target }

// Tells it apart from every other pick.
pub fn Pick.key(self) -> Text {
  match @target {
    :everything => "everything"
    :category(name) => "category {name}"
    :product(id) => "product {Int(id)} {@name}"
  }
}

pub fn Pick.label(self, shop: Shop) -> Text {
  match @target {
    :everything => "The whole shop"
    :category(name) => "All of {name}"
    :product(_) if @is_in_doubt(shop) => "{@name} (pick again)"
    :product(_) => target_name(shop, @target)
  }
}

pub fn confirmed(picks: [Pick], shop: Shop) -> List<Target> {
  if picks.first_where(it => it.is_in_doubt(shop)) is some(pick) {
    fail Incomplete {
      advice: "Another tab has renamed or replaced {pick.name}. Remove it, and pick again.",
    }
  }

  picks.map(it => it.target)
}
