// Numbers as people write them, in a form or in a file.
import unicode
import ./money { Dollars }

pub fn read_amount(text: Str) -> Dollars? {
  Dollars.read(try without_commas(unicode.trim(text.strip_prefix("$") else text)))
}

pub fn read_whole_number(text: Str) -> Int? {
  plain = try without_commas(text)
  (whole, fraction) = plain.cut('.')
  if fraction is some(digits) and digits.bytes.any(digit => digit != '0') { return none }
  whole.to_int()
}

// Commas can only set off thousands. Elsewhere one may be a decimal mark, and 12,50 isn't 1250.
fn without_commas(number: Str) -> Text? {
  if not number.has(',') { return number }

  (whole, fraction) = number.cut('.')
  groups = whole.split(',').list()
  is_in_thousands = 1 <= groups[0].size <= 3
    and not groups[0].starts_with("0")
    and groups[1..].all(group => group.size == 3)
    and not (fraction else "").has(',')
  if is_in_thousands { number.replace(",", "") } else { none }
}
