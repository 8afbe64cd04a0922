// What the drafts of offers and products have in common.

pub data Incomplete { advice: Text }

pub fn filled<T: Copy>(field: T?, what: Str) -> T {
  field else fail Incomplete { advice: "Fill in {what}." }
}
