// Tells page numbers from other words.
import ../rules/roman { read_roman }

// It's in digits, or in lower-case roman.
pub fn is_page_number(text: Str) -> Bool {
  not text.is_empty() and (is_in_digits(text) or read_roman(text) is not none)
}

pub fn is_in_digits(word: Str) -> Bool { word.bytes.all(byte => byte.is_digit()) }

expect ["7", "1914", "i", "iv", "ix", "xviii", "xlix", "xciv", "mcmxiv"].all(
  it => is_page_number(it)
)

expect not ["", "12.", "-3", "IV", "iiii", "vx", "did", "civil", "mild"].any(
  it => is_page_number(it)
)
