// What a line's last word says about whether its sentence or its paragraph goes on.
import unicode
import ../rules/book { Word }
import ../rules/word_breaks { has_final_hyphen }

// They end in a full stop or the like, which may be inside quotation marks or brackets.
pub fn ends_sentence(words: [Word]) -> Bool {
  last = words[words.size - 1].text.char_list().last_where(it => not "\"'’”»)]".chars.has(it))
  last is some('.' | '?' | '!' | '…')
}

// No paragraph ends as these words do.
pub fn breaks_off(words: [Word]) -> Bool {
  word = words[words.size - 1].text
  last = word.char_list().last() else panic("no word is empty")
  unicode.is_letter(last) or last is ',' | ';' or has_final_hyphen(word)
}
