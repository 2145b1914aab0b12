// A file doesn't say whose the hyphen at a line's end is, or whether a space was to follow a dash
// or a slash.
import ./compounds { is_compound }
import ./rows { Sheet }
import ../rules/book { Joint }
import ../rules/word_breaks { has_final_hyphen, meet_at_slash_or_dash }

pub fn flag_joints(edit sheets: List<Sheet>, compounds: Set<Text>) {
  var next_word = ""
  for at in reverse 0..sheets.size {
    for i in reverse 0..sheets[at].rows.size {
      edit row = sheets[at].rows[i]
      last_word = row.words[row.words.size - 1].text
      row.ends_at =
        likely_joint(last_word, if row.is_caption { "" } else { next_word[..] }, compounds)
      if not row.is_caption { next_word = row.words[0].text }
    }
  }
}

fn likely_joint(last: Str, next: Str, compounds: Set<Text>) -> Joint {
  if has_final_hyphen(last) {
    return if is_compound(last, next, compounds) { :seam } else { :syllable }
  }

  ends_in_dash = ["–", "--"].any(dash => last.ends_with(dash) and last != dash)
  if ends_in_dash or meet_at_slash_or_dash(last, next) { :seam } else { :space }
}
