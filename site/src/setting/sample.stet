// Writes a novel of about four hundred pages, by picking phrases at random from sample.txt. It's
// the same novel every time.
import random { Rng }

pub const title = "The Tide Clerk"

const paragraphs_per_chapter = 131

// In the file, a line such as "[place]" names a list of phrases, and "<place>" in a phrase stands
// for any one of them.
const phrase_book: Str = embed "sample.txt"

type Phrases = Map<Text, List<Text>>

pub fn manuscript() -> Text {
  phrases = read_phrases()
  var rng = random.new(1871), text = ""
  for heading in phrases.get("heading") else panic("the phrase book has headings") {
    text.add("# {heading}\n\n")
    for i in 0..paragraphs_per_chapter + rng.between(-35, 35) {
      write(if i == 0 { "<opening>" } else { "<paragraph>" }, phrases, edit rng, edit text)
      text.add("\n\n")
    }
  }

  text
}

fn read_phrases() -> Phrases {
  var phrases = Phrases(), name = ""
  for row in phrase_book.lines() {
    if row.starts_with("[") {
      name = row[1..row.size - 1]
    } else if not row.is_blank() {
      phrases.get_or_insert(name, []).push(row)
    }
  }

  phrases
}

fn write(phrase: Str, phrases: Phrases, edit rng: Rng, edit text: Text) {
  for part in phrase.split('<') {
    (name, some(words)) = part.cut('>') else {
      text.add(part)
      continue
    }

    choices = phrases.get(name) else panic("the phrase book has no {name}")
    write(choices[rng.below(choices.size)], phrases, edit rng, edit text)
    text.add(words)
  }
}
