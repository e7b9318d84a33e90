// Made-up people, for the tests in src/ and the scripts in test/.
import /src/nric { Nric }

// A valid NRIC that has this number for its seven digits.
pub fn nric_of(person: Int) -> Nric {
  digits = "S{person.zero_pad(7)}"
  letter = nric.check_letter(digits) else panic("it has seven digits")
  "{digits}{Char(letter)}"
}
