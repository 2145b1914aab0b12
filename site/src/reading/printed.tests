// Tests lay out proofs word by word. The margins are at 0 and 225, the type is 10 high on lines
// that are 13 apart, and a normal space is 2.5.
import ./proofs { read_proofs }
import ../rules/spacing { stretch_of }

// `drop` is how far below the top of its line a word begins.
pub data Ink {
  text: Text = "noon",
  left: F64,
  width: F64 = 20.0,
  height: F64 = 10.0,
  drop: F64 = 0.0,
}

// What a reader makes of a line: whether it opens a paragraph, carries one on, or isn't counted.
pub type Part = opens | continues | uncounted

pub data Printed { words: List<Ink>, part: Part = :continues, stretch: F64? = none }

pub const blank = Printed { words: [], part: :uncounted }

// The first line is indented, the loose one is at 225%, and the last is short.
pub const first_line = spread(9, 12.0, 225.0).opening()
pub const loose_line = spread(9, 0.0, 225.0)
pub const last_line = spaced(8, 0.0)

pub const filler: List<Printed> = [
  first_line,
  last_line,
  first_line,
  last_line,
  first_line,
  last_line,
]

pub const footnote: List<Printed> = [
  blank,
  spread(12, 0.0, 225.0, size: 8.0).left_out(),
  spaced(4, 0.0, size: 8.0).left_out(),
]

// One paragraph runs from the first page to the second, and is loose on both.
pub const three_pages: List<List<Printed>> = [
  filler + [first_line, loose_line],
  [loose_line, last_line] + filler,
  filler + [first_line, last_line],
]

// A justified line.
pub fn spread(count: Int, from: F64, to: F64, size: F64 = 10.0) -> Printed {
  step = (to - from - 2.0 * size) / F64(count - 1)
  Printed { ..row(count, from, step, size), stretch: (step - 2.0 * size) * 100.0 / 2.5 }
}

// A line that has normal spaces.
pub fn spaced(count: Int, from: F64, size: F64 = 10.0) -> Printed {
  row(count, from, 2.25 * size, size)
}

fn row(count: Int, from: F64, step: F64, size: F64) -> Printed {
  Printed {
    words: List.filled_by(count, i => Ink {
      left: from + F64(i) * step,
      width: 2.0 * size,
      height: size,
    }),
  }
}

pub fn Printed.opening(self) -> Printed { Printed { ..self, part: :opens } }

pub fn Printed.left_out(self) -> Printed { Printed { ..self, part: :uncounted } }

pub fn Printed.plus(self, word: Ink) -> Printed { Printed { ..self, words: @words + [word] } }

pub fn Printed.lowered(self, drop: F64) -> Printed {
  Printed { ..self, words: @words.map(word => Ink { ..word, drop: word.drop + drop }) }
}

// For a line that isn't on its page's grid.
pub fn Printed.words_at(self, drop: F64) -> List<Ink> { @lowered(drop).words }

pub fn Printed.saying(self, text: Str) -> Printed {
  Printed { ..self, words: @words.map(word => Ink { ..word, text }) }
}

// The page with more words, whose drops are from the top of its first line.
pub fn with_words(page: [Printed], words: [Ink]) -> List<Printed> {
  [Printed { ..page[0], words: page[0].words + words }] + page[1..]
}

pub fn margin_number(number: Int, left: F64) -> Ink {
  Ink { text: "{number}", left, width: 4.0, height: 8.0 }
}

// The page with its number beside every so many lines.
pub fn numbered(page: [Printed], step: Int, left: F64) -> List<Printed> {
  var lines = page.list()
  for number in step..=lines.size by step {
    lines[number - 1].words.push(margin_number(number, left))
  }

  lines
}

pub fn capital(height: F64, text: Str = "T") -> Ink { Ink { text, left: 0.0, width: 23.0, height } }

pub type Count = Int where 7 <= it <= 9

// A paragraph, as the number of words in each of its justified lines.
pub type Shape = List<Count> where 1 <= it.size <= 5

pub fn paragraph(shape: [Count]) -> List<Printed> {
  [spread(shape[0], 12.0, 225.0).opening()]
    + shape[1..].map(count => spread(count, 0.0, 225.0))
    + [last_line]
}

// A file may number its lines, as well as saying where they are.
pub fn csv_of(pages: [List<Printed>], is_numbered: Bool = false, scale: F64 = 1.0) -> Text {
  var text = "page,{if is_numbered { "line" } else { "unused" }},left,top,width,height,text\n"
  for page, lines in pages {
    var number = 0
    for i, line in lines {
      if not line.words.is_empty() { number += 1 }
      for word in line.words {
        top = 100.0 + 13.0 * F64(i) + word.drop
        box = [word.left, top, word.width, word.height].map(length => "{length * scale}").join(",")
        text.add("{page + 1},{number},{box},\"{word.text}\"\n")
      }
    }
  }

  text
}

// One page, as pdftotext would write it.
pub fn tsv_of_page(page: Int, lines: [Printed]) -> Text {
  var text = "level page_num par_num block_num line_num word_num left top width height conf text\n"
  text.add("1 {page} 0 0 0 0 0 0 612 792 -1 ###PAGE###\n")
  for i, line in lines {
    for j, word in line.words {
      top = 100.0 + 13.0 * F64(i) + word.drop
      text.add(
        "5 {page} 0 0 {i} {j} {word.left} {top} {word.width} {word.height} 100 {word.text}\n"
      )
    }
  }

  text.replace(" ", "\t")
}

// Every line has the place, the paragraph and the stretch that a reader would give it. It's proved
// that the findings and the ranked list follow from those.
pub fn expect_read_as_printed(pages: [List<Printed>], is_numbered: Bool = false) {
  book = read_proofs(csv_of(pages, is_numbered: is_numbered)).book
  var at = 0
  for page, lines in pages {
    for i, line in lines.filter(line => line.part != :uncounted) {
      place = book.lines[at].place
      expect (place.page, place.line, book.starts_paragraph(at))
        == (page + 1, i + 1, line.part == :opens)

      // The measurements are rounded, which can move a stretch by one part in 250.
      stretch = stretch_of(book, at)
      expect (stretch is none) == (line.stretch is none)
      if stretch is some(found) and line.stretch is some(exact) {
        expect (F64(found) - exact).abs() <= 1.0 + exact / 250.0
      }

      at += 1
    }
  }

  expect book.lines.size == at
}
