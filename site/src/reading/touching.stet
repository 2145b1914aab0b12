// A file gives a word in several boxes where its type changes, as at a note's number or after
// italics. What's between those isn't a word space, so they're made one word.
import ./rows { Sheet }
import ../rules/book { Word, em }

// The tightest word space is about twice this.
const narrowest_space = em / 12

pub fn join_touching_words(edit sheets: List<Sheet>) {
  for edit sheet in sheets {
    for edit row in sheet.rows { row.words = joined(replace(edit row.words, [])) }
  }
}

fn joined(take parts: List<Word>) -> List<Word> {
  // So no line is made tighter by a gap of nothing, and no river runs through a word.
  claim every i in 1..result.size { result[i].left - result[i - 1].right >= narrowest_space }

  var words = List<Word>()
  for part in take parts {
    if words.is_empty() or part.left - words[words.size - 1].right >= narrowest_space {
      words.push(part)
    } else {
      edit word = words[words.size - 1]
      word.text.add(part.text)
      word.right = max(word.right, part.right)
    }
  }

  words
}
