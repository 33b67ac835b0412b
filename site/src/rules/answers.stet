// Reads the takings that the player has typed.
import unicode

pub const largest_answer = 9999

pub type Answer = Int where 0 <= it <= largest_answer

pub type Refusal = empty | not_digits | too_large

pub fn read_answer(typed: Str) -> Answer {
  spec number = unicode.trim(typed).bytes.parse_digits(10)
  claim succeeds == (number is some(pips) and pips <= 9999)
  claim if succeeds { number == result }

  digits = unicode.trim(typed).bytes
  if digits.parse_digits_max(10, largest_answer) is some(pips) { return pips }
  if digits.is_empty() { fail Refusal.empty }
  if digits.all(byte => byte.is_digit()) { fail Refusal.too_large }
  fail Refusal.not_digits
}
