// The widths of Times Roman, in thousandths of an em. They're written out here so that a text
// breaks into the same lines on every device.

pub const normal_space = 250

pub fn width_of(text: Str) -> Int {
  var width = 0
  for letter in text.chars { width += letter_width(letter) }
  width
}

// Most lowercase letters and all digits are half an em, which is also a fair guess for the rest.
fn letter_width(letter: Char) -> Int {
  match letter {
    '\'' => 180
    ' ' | ',' | '.' => 250
    'i' | 'j' | 'l' | 't' | ':' | ';' | '/' => 278
    'f' | 'r' | 'I' | '-' | '!' | '(' | ')' | '[' | ']' | '‘' | '’' => 333
    's' | 'J' => 389
    '"' => 408
    'a' | 'c' | 'e' | 'z' | '?' | '“' | '”' => 444
    'F' | 'P' | 'S' => 556
    'E' | 'L' | 'T' | 'Z' => 611
    'B' | 'C' | 'R' => 667
    'm' | '&' => 778
    'M' => 889
    'W' => 944
    'w' | 'A'..='Y' => 722
    '—' | '…' => 1000
    else => 500
  }
}

expect width_of("Wit, “ox”") == 944 + 278 + 278 + 250 + 250 + 444 + 500 + 500 + 444
