// Writes a novel of about four hundred pages, by picking phrases at random from sample.txt. It's
// the same novel every time.
import random { Rng }

pub const title = "The Tide Clerk"

const paragraphs_per_chapter = 129

// In the file, a line such as "[place]" names a list of phrases, and "<place>" in a phrase stands
// for any one of them.
const phrase_book: Str = embed "sample.txt"

// Phrases are dealt like cards, so that one seldom comes up twice in a row.
data Deck { phrases: List<Text> = [], dealt: Int = 0 }

data Author { decks: Map<Text, Deck>, rng: Rng, text: Text = "" }

pub fn manuscript() -> Text {
  decks = read_decks()
  headings = decks.get("heading")?.phrases else panic("the phrase book has headings")
  var author = Author { decks, rng: random.new(1871) }
  for heading in headings {
    author.write("# {heading}\n\n<opening>\n\n")
    for _ in 0..paragraphs_per_chapter + author.rng.between(-35, 35) {
      author.write("<paragraph>\n\n")
    }
  }

  take author.text
}

fn read_decks() -> Map<Text, Deck> {
  var decks = Map<Text, Deck>(), name = ""
  for row in phrase_book.lines() {
    if row.starts_with("[") {
      name = row[1..row.size - 1]
    } else if not row.is_blank() {
      decks.get_or_insert(name, Deck {}).phrases.push(row)
    }
  }

  decks
}

fn Author.write(edit self, phrase: Str) {
  for part in phrase.split('<') {
    (before, after) = part.cut('>')
    if after is not none { @write(@deal(before)) }
    @text.add(after else before)
  }
}

fn Author.deal(edit self, name: Str) -> Text {
  edit deck = @decks.get(name) else panic("the phrase book has no {name}")
  next = deck.dealt % deck.phrases.size
  if next == 0 { @rng.shuffle(edit deck.phrases) }
  deck.dealt += 1
  deck.phrases[next]
}
