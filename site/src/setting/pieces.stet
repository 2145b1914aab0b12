// A paragraph as the pieces between which a line may be broken.
import ./hyphenation { syllables }
import ./metrics { width_of }
import ../rules/book { Joint }

pub const hyphen_width = width_of("-")

// `joint` is what comes after the piece.
pub data Piece { text: Text, width: Int, joint: Joint }

// No piece is wider than `widest`, so even a long address can be fitted into lines.
pub fn pieces_of(word: Str, hyphenates: Bool, widest: Int) -> List<Piece> {
  var pieces = List<Piece>()
  parts = cut_at_seams(word, widest)
  for part in parts {
    for text in if hyphenates and parts.size == 1 { syllables(part) } else { [part] } {
      pieces.push(Piece { text, width: width_of(text), joint: :syllable })
    }

    pieces[pieces.size - 1].joint = :seam
  }

  pieces[pieces.size - 1].joint = :space
  pieces
}

fn cut_at_seams(word: Str, widest: Int) -> List<Text> {
  if not word.has('-') and not word.contains("—") and width_of(word) <= widest { return [word] }

  var parts = List<Text>(), part = ""
  for letter in word.chars {
    follows_dash = part.size > 2 and (part.ends_with("-") or part.ends_with("—"))
    if (follows_dash and letter is 'a'..='z' | 'A'..='Z') or width_of("{part}{letter}") > widest {
      parts.push(replace(edit part, ""))
    }

    part.push_char(letter)
  }

  parts.push(part)
  parts
}
