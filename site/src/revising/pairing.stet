// Finds which paragraph of the revised proofs is which of the earlier ones.
import unicode
import ../rules/book { Book }

// A paragraph's number in each of the proofs that have it.
pub data Pair { earlier: Int?, revised: Int? }

// What two paragraphs can be known by, in the order that they're tried.
type Clue = whole | opening | ending

const clue_length = 30

// The revise's paragraphs come first, in their order, and then those that it lacks.
pub fn pair_up(earlier: Book, revised: Book) -> List<Pair> {
  claim have_nothing_in_common(result)
  claim every line in earlier.lines {
    any pair in result { pair.earlier == line.paragraph }
  }

  claim every line in revised.lines {
    any pair in result { pair.revised == line.paragraph }
  }

  pair_texts(letters_by_paragraph(earlier), letters_by_paragraph(revised))
}

// No paragraph is in two of them, so none has two partners.
pub spec fn have_nothing_in_common(pairs: [Pair]) -> Bool {
  every later in 0..pairs.size {
    every sooner in 0..later {
      (one, other) = (pairs[sooner], pairs[later])
      (one.earlier is none or one.earlier != other.earlier)
        and (one.revised is none or one.revised != other.revised)
    }
  }
}

fn letters_by_paragraph(book: Book) -> Map<Int, Text> {
  claim every line in book.lines { result.has(line.paragraph) }

  var letters = Map<Int, Text>()
  for line in book.lines {
    edit text = letters.get_or_insert(line.paragraph, "")
    if line.is_caption { continue }
    for char in line.text().chars {
      if unicode.is_letter(char) or unicode.is_digit(char) { text.push_char(char) }
    }
  }

  letters
}

fn pair_texts(earlier: Map<Int, Text>, revised: Map<Int, Text>) -> List<Pair> {
  claim have_nothing_in_common(result)
  claim every paragraph, _ in earlier {
    any pair in result { pair.earlier == paragraph }
  }

  claim every paragraph, _ in revised {
    any pair in result { pair.revised == paragraph }
  }

  var unpaired = copy earlier, partners = Map<Int, Int>()
  for clue in Clue.all {
    invariant every paragraph, _ in earlier { is_left_or_taken(paragraph, unpaired, partners) }

    pair_by(clue, revised, edit unpaired, edit partners)
  }

  revised.map((paragraph, _) => Pair { earlier: partners.get(paragraph), revised: paragraph })
    + unpaired.map((paragraph, _) => Pair { earlier: paragraph, revised: none })
}

// `unpaired` has the earlier paragraphs that are left, and `partners` has the revised ones' own.
fn pair_by(
  clue: Clue,
  revised: Map<Int, Text>,
  edit unpaired: Map<Int, Text>,
  edit partners: Map<Int, Int>,
) {
  proved require each_is_used_once(unpaired, partners, revised)
  claim each_is_used_once(unpaired, partners, revised)
  claim every paragraph: Int {
    is_left_or_taken(paragraph, unpaired, partners)
      == is_left_or_taken(paragraph, old unpaired, old partners)
  }

  // Each queue is taken from its end, so its first paragraph goes in last.
  var queues = Map<Text, List<Int>>()
  for paragraph in reverse unpaired.keys().sorted() {
    queues.get_or_insert(clue.of(unpaired[paragraph]), []).push(paragraph)
  }

  for paragraph, letters in revised {
    if partners.has(paragraph) { continue }
    if edit queues.get(clue.of(letters)) is some(queue) and queue.pop() is some(partner) {
      _ = unpaired.swap_remove(partner) else panic("a paragraph is in only one queue")
      partners[paragraph] = partner
    }
  }
}

spec fn each_is_used_once(
  unpaired: Map<Int, Text>,
  partners: Map<Int, Int>,
  revised: Map<Int, Text>,
) -> Bool {
  every paragraph, partner in partners {
    revised.has(paragraph)
      and not unpaired.has(partner)
      and every other, its_partner in partners { other == paragraph or its_partner != partner }
  }
}

spec fn is_left_or_taken(
  paragraph: Int,
  unpaired: Map<Int, Text>,
  partners: Map<Int, Int>,
) -> Bool {
  unpaired.has(paragraph) or any _, partner in partners { partner == paragraph }
}

fn Clue.of(self, letters: Str) -> Text {
  if self == :whole { return letters }
  chars = letters.char_list()
  length = min(chars.size, clue_length)
  start = if self == :opening { 0 } else { chars.size - length }
  var text = ""
  for char in chars[start..start + length] { text.push_char(char) }
  text
}
