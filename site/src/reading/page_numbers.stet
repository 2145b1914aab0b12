// Tells page numbers from other words.

// How each digit of a roman number is written, from the thousands down.
const roman_digits: List<List<Text>> = [
  ["m", "mm", "mmm"],
  ["c", "cc", "ccc", "cd", "d", "dc", "dcc", "dccc", "cm"],
  ["x", "xx", "xxx", "xl", "l", "lx", "lxx", "lxxx", "xc"],
  ["i", "ii", "iii", "iv", "v", "vi", "vii", "viii", "ix"],
]

// It's in digits, or in lower-case roman.
pub fn is_page_number(text: Str) -> Bool {
  not text.is_empty() and (is_in_digits(text) or is_roman(text))
}

pub fn is_in_digits(word: Str) -> Bool { word.bytes.all(byte => byte.is_digit()) }

// Having the right letters isn't enough, since "did" and "civil" have those.
fn is_roman(text: Str) -> Bool {
  var rest = text
  for digits in roman_digits {
    if digits.last_where(digit => rest.starts_with(digit)) is some(digit) {
      rest = rest[digit.size..]
    }
  }

  rest.is_empty()
}

expect ["7", "1914", "i", "iv", "ix", "xviii", "xlix", "xciv", "mcmxiv"].all(
  it => is_page_number(it)
)

expect not ["", "12.", "-3", "IV", "iiii", "vx", "did", "civil", "mild"].any(
  it => is_page_number(it)
)
