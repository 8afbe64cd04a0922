// Something that was picked in an offer's form: a target, or the other offer of a pair. An id alone
// won't do there, since another tab may open a shop in which it's something else's. So a pick has
// the name that it was made under, and is only saved by way of `confirmed`.
import ./catalog { Target }
import ./form { Incomplete }
import ./offer { OfferId }
import ./shop { Shop }
import ./wording { offer_name, target_name }

pub trait Pickable: Equal + Copy + Owned {
  // What the form asks of the owner when such a pick is in doubt.
  const remedy: Str

  name_in(self, shop: Shop) -> Text uses nothing
  is_gone_from(self, shop: Shop) -> Bool uses nothing
}

Target is Pickable {
  remedy = "Remove it, and pick again."

  fn name_in(self, shop: Shop) -> Text { target_name(shop, self) }
  fn is_gone_from(self, shop: Shop) -> Bool { self is :product(id) and shop.product(id) is none }
}

OfferId is Pickable {
  remedy = "Choose that pair again."

  fn name_in(self, shop: Shop) -> Text { offer_name(shop, self) }
  fn is_gone_from(self, shop: Shop) -> Bool { shop.offer(self) is none }
}

pub type Pick<T: Pickable> { thing: T, name: Text }

pub const whole_shop = Pick.of(Target.everything, Shop.empty())

pub fn Pick.of(thing: T, shop: Shop) -> Pick<T> { Pick { thing, name: thing.name_in(shop) } }

pub fn picks_of(targets: [Target], shop: Shop) -> List<Pick<Target>> {
  targets.map(it => Pick.of(it, shop))
}

// What was picked has been renamed, or replaced. If it's simply gone, there's no doubt.
pub fn Pick.is_in_doubt(self, shop: Shop) -> Bool {
  @thing.name_in(shop) != @name and not @thing.is_gone_from(shop)
}

pub fn Pick.is_of_same_thing(self, other: Pick<T>) -> Bool { @thing == other.thing }

pub fn confirmed<T: Pickable>(picks: [Pick<T>], shop: Shop) -> List<T> {
  if picks.first_where(it => it.is_in_doubt(shop)) is some(pick) {
    fail Incomplete { advice: "Another tab has renamed or replaced {pick.name}. {T.remedy}" }
  }

  picks.map(it => it.thing)
}

// The offer that has this pick's id now, which may be a stranger.
pub fn offer_of(pick: Pick<OfferId>) -> OfferId { pick.thing }

// Tells it apart from every other pick.
pub fn key_of(pick: Pick<Target>) -> Text {
  match pick.thing {
    :everything => "everything"
    :category(name) => "category {name}"
    :product(id) => "product {Int(id)} {pick.name}"
  }
}

pub fn label_of(pick: Pick<Target>, shop: Shop) -> Text {
  match pick.thing {
    :everything => "The whole shop"
    :category(name) => "All of {name}"
    :product(_) if pick.is_in_doubt(shop) => "{pick.name} (pick again)"
    :product(_) => target_name(shop, pick.thing)
  }
}
