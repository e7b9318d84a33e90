// Singapore's identity numbers: the NRIC of a citizen or a resident, and the FIN of a foreigner.

// Only one spelling is accepted, so two of these are the same person just if they're equal.
pub type Nric = Text where is_valid(it), "must be an NRIC or a FIN in capitals, such as S1234567D"

const weights = [2, 7, 6, 5, 4, 3, 2]

// For each first letter: what's added to the digits' weighted sum, and the check letters.
table series(prefix: u8) -> (Int, Str)? {
  'S'  => (0, "JZIHGFEDCBA")
  'T'  => (4, "JZIHGFEDCBA")
  'F'  => (0, "XWUTRQPNMLK")
  'G'  => (4, "XWUTRQPNMLK")
  'M'  => (3, "XWUTRQPNJLK")
  else => none
}

// The letter that ends a number, given the letter and the seven digits that begin it.
pub fn check_letter(start: [u8]) -> u8? {
  if start.size != 8 { return none }
  (offset, letters) = try series(start[0])
  var sum = offset
  for at, weight in weights { sum += weight * Int(try start[at + 1].to_digit(10)) }
  letters[sum % 11]
}

fn is_valid(text: [u8]) -> Bool { text.size == 9 and check_letter(text[..8]) == text[8] }
