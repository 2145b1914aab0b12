// Tests lay out proofs word by word. The margins are at 0 and 225, the type is 10 high on lines
// that are 13 apart, and a normal space is 2.5.

// `drop` is how far below the top of its line a word begins.
pub data Ink {
  text: Text = "noon",
  left: F64,
  width: F64 = 20.0,
  height: F64 = 10.0,
  drop: F64 = 0.0,
}

pub data Printed { words: List<Ink> = [] }

pub const blank = Printed {}

// A paragraph's first line, a line at 225%, and a short last line.
pub const indented = spread(9, 12.0, 225.0)
pub const loose = spread(9, 0.0, 225.0)
pub const short = spaced(8, 0.0)

pub const filler: List<Printed> = [indented, short, indented, short, indented, short]

// A justified line.
pub fn spread(count: Int, from: F64, to: F64, size: F64 = 10.0) -> Printed {
  row(count, from, (to - from - 2.0 * size) / F64(count - 1), size)
}

// A line that has normal spaces.
pub fn spaced(count: Int, from: F64, size: F64 = 10.0) -> Printed {
  row(count, from, 2.25 * size, size)
}

fn row(count: Int, from: F64, step: F64, size: F64) -> Printed {
  Printed {
    words: List.filled_by(count, i => Ink {
      left: from + F64(i) * step,
      width: 2.0 * size,
      height: size,
    }),
  }
}

pub fn Printed.plus(self, word: Ink) -> Printed { Printed { ..self, words: @words + [word] } }

pub fn capital(height: F64, text: Str = "T") -> Ink { Ink { text, left: 0.0, width: 23.0, height } }

pub fn csv_of(pages: [List<Printed>]) -> Text {
  var text = "page,left,top,width,height,text\n"
  for page, lines in pages {
    for i, line in lines {
      for word in line.words {
        top = 100.0 + 13.0 * F64(i) + word.drop
        text.add("{page + 1},{word.left},{top},{word.width},{word.height},{word.text}\n")
      }
    }
  }

  text
}
