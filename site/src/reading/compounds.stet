// A file doesn't say whether the hyphen at a line's end is the author's. It's taken to be if the
// book prints the same compound within a line.
import unicode
import ./rows { Sheet }
import ../rules/word_breaks { hyphens }

pub fn compounds_in(sheets: [Sheet]) -> Set<Text> {
  var compounds = Set<Text>()
  for sheet in sheets {
    for row in sheet.rows {
      for i, word in row.words {
        if not hyphens.any(hyphen => word.text.contains(hyphen)) { continue }
        compounds.extend(spellings(word.text))

        // A drop capital may be the word's first letter.
        if i == 0 and row.capital is some(capital) {
          compounds.extend(spellings(capital.word.text + word.text))
        }
      }
    }
  }

  compounds
}

// `last` ends a line with a hyphen, and `next` begins the line after it.
pub fn is_compound(last: Str, next: Str, compounds: Set<Text>) -> Bool {
  spellings(last).last() is some(head)
    and spellings(next).first() is some(tail)
    and compounds.has("{head}-{tail}")
}

// The words in a text, with no capitals or punctuation but for a plain hyphen inside a compound.
fn spellings(text: Str) -> List<Text> {
  var spaced = ""
  for letter in unicode.fold_simple(text).chars {
    is_hyphen = hyphens.has("{letter}")
    spaced.push_char(
      if is_hyphen { '-' } else if unicode.is_word_char(letter) { letter } else { ' ' }
    )
  }

  spaced.replace("--", " ").words().list().filter_map(word => {
    parts = word.split('-').list().filter(part => not part.is_empty())
    if parts.is_empty() { none } else { parts.join("-") }
  })
}

expect spellings("“Well\u{2010}Known”--or so-so—ill-") == ["well-known", "or", "so-so", "ill"]
