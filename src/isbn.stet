// ISBNs, as people type them.
import ./look_alike

// The thirteen-digit form, so that an ISBN has one value however it was typed.
pub type Isbn = Int where 9_780_000_000_000 <= it <= 9_799_999_999_999

// Reads either form, and ignores dashes and all that's invisible. Returns none if the check digit
// is wrong.
pub fn parse(typed: Str) -> Isbn? {
  var digits = List<Int>()
  for c in typed.chars {
    if look_alike.is_dash(c) or not look_alike.is_visible(c) { continue }
    if digits.size == 13 { return none }
    digits.push(if c is 'x' | 'X' { x } else { try c.to_digit(10) })
  }

  match digits.size {
    10 => from_ten(digits)
    13 => from_thirteen(digits)
    else => none
  }
}

// What an X stands for. Only the last of ten characters may be one.
const x = 10

fn from_ten(digits: [Int]) -> Isbn? {
  var sum = 0
  for i, digit in digits { sum += (10 - i) * digit }
  if sum % 11 != 0 { return none }
  with_check_digit([9, 7, 8] + digits[..9])
}

fn from_thirteen(digits: [Int]) -> Isbn? {
  isbn = try with_check_digit(digits[..12])
  if isbn % 10 == digits[12] { isbn } else { none }
}

fn with_check_digit(first_twelve: [Int]) -> Isbn? {
  if first_twelve.has(x) { return none }
  var number = 0, sum = 0
  for i, digit in first_twelve {
    number = number * 10 + digit
    sum += if i % 2 == 0 { digit } else { 3 * digit }
  }

  Isbn.of(number * 10 + (10 - sum % 10) % 10)
}
