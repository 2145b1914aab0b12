// How a word shows that it was broken between two lines.

pub const hyphens: List<Text> = ["-", "\u{2010}", "\u{ad}"]

pub fn has_final_hyphen(word: Str) -> Bool {
  hyphens.any(hyphen => word.ends_with(hyphen) and word.size > hyphen.size)
    and not word.ends_with("--")
}

pub fn without_hyphen(text: Str) -> Str {
  for hyphen in hyphens {
    if text.strip_suffix(hyphen) is some(stem) { return stem }
  }

  text
}

// Whether one line's last word and the next one's first are attached by a slash or an em dash. One
// that stands alone has a space on each side.
pub fn meet_at_slash_or_dash(last: Str, next: Str) -> Bool {
  ["/", "—"].any(sign => last.ends_with(sign) or next.starts_with(sign))
    and not has_final_hyphen(last)
    and not [last, next].any(word => word.char_list().all(it => it is '/' | '—' | '–' | '-'))
}
