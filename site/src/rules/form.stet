// What the drafts of offers and products have in common.
import ./shop { Shop }

pub data Incomplete { advice: Text }

// A draft's original is what its form opened with. A new offer or product has none.
pub trait Draft: Equal + Copy + Owned {
  is_new(self) -> Bool uses nothing

  // False too once another tab has edited or removed the original.
  has_original_in(self, shop: Shop) -> Bool uses nothing

  delete_original(self, edit shop: Shop) uses nothing
  save(self, edit shop: Shop) fails Incomplete uses nothing
}

pub fn filled<T: Copy>(field: T?, what: Str) -> T {
  field else fail Incomplete { advice: "Fill in {what}." }
}
