// When two names that were typed or imported mean the same thing.
import unicode

pub fn is_same_name(a: Str, b: Str) -> Bool { unicode.name_key(a) == unicode.name_key(b) }

// How the shop already spells a category or a code. The pricing compares those exactly, so the
// offers on "Drinks" would miss a product in "drinks".
pub fn known_spelling(typed: Str, known: [Text]) -> Text? {
  if known.has(typed) { return typed }
  known.first_where(it => is_same_name(it, typed))
}
