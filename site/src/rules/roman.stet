// Roman numbers, in lower case.

// How each digit is written, from the hundreds down.
const roman_digits: List<List<Text>> = [
  ["", "c", "cc", "ccc", "cd", "d", "dc", "dcc", "dccc", "cm"],
  ["", "x", "xx", "xxx", "xl", "l", "lx", "lxx", "lxxx", "xc"],
  ["", "i", "ii", "iii", "iv", "v", "vi", "vii", "viii", "ix"],
]

const usual_thousands: List<Text> = ["", "m", "mm", "mmm"]

// It has to be in its usual form. Having the right letters isn't enough, since "did" and "civil"
// have those.
pub fn read_roman(text: Str) -> Int? {
  var (number, rest) = read_digit(text, usual_thousands)
  for digits in roman_digits {
    (digit, after) = read_digit(rest, digits)
    (number, rest) = (10 * number + digit, after)
  }

  if rest.is_empty() and number > 0 { number } else { none }
}

// Returns the digit that the text begins with, and the rest.
fn read_digit(text: Str, digits: [Text]) -> (Int, Str) {
  digit =
    digits.find_last_where(it => text.starts_with(it)) else panic("a zero is written as nothing")
  (digit, text[digits[digit].size..])
}

// Past 3,999 it goes on with an m for each thousand.
pub fn write_roman(number: Int) -> Text {
  require number > 0

  "m".repeat(number / 1000)
    + roman_digits[0][number / 100 % 10]
    + roman_digits[1][number / 10 % 10]
    + roman_digits[2][number % 10]
}

expect [1, 4, 9, 14, 49, 94, 388, 1914, 4001].map(it => write_roman(it))
  == ["i", "iv", "ix", "xiv", "xlix", "xciv", "ccclxxxviii", "mcmxiv", "mmmmi"]

expect ["", "iiii", "vx", "il", "IV", "mmmm", "did"].all(it => read_roman(it) is none)

test "every roman number reads back" {
  for number in 1..=3999 { expect read_roman(write_roman(number)) == number }
}
