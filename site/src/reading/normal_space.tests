import ./press { Style, Writer, print, tsv_of }
import ./printed {
  Printed, Shape, blank, csv_of, expect_read_as_printed, filler, first_line, last_line, loose_line,
  paragraph, spaced, spread,
}
import ./proofs { read_proofs }
import ./whole_books { long }

fn space_in(pages: [List<Printed>]) -> Int { read_proofs(csv_of(pages)).book.format.space }

table Inset   | left: F64 | right: F64 {
  even        | 20.0      | 205.0
  deep        | 28.0      | 197.0
  uneven      | 20.0      | 215.0
  left_only   | 20.0      | 225.0
  like_indent | 12.0      | 213.0
}

type WordCount = Int where 6 <= it <= 7
type Justified = List<WordCount> where 1 <= it.size <= 8
type Few = Int where 1 <= it <= 4

// `justified` has the number of words in each line but the last.
data Quotation { inset: Inset, justified: Justified, is_indented: Bool, is_set_off: Bool }

test "a quotation's justified lines make no difference to the normal space" (
  quotation: Quotation,
  paragraphs: Few,
  turn: u8,
) {
  (left, right) = (quotation.inset.left, quotation.inset.right)
  var justified = quotation.justified.map(count => spread(count, left, right))
  if quotation.is_indented {
    justified[0] = spread(quotation.justified[0], left + 12.0, right)
  }

  white: List<Printed> = if quotation.is_set_off { [blank] } else { [] }

  // With under three paragraphs, there are too few short lines to go by.
  before = [first_line, loose_line, last_line].repeat(paragraphs) + white
  after = [spaced(3, left)] + white + [first_line, loose_line]
  on_first_page = Int(turn) % (justified.size + 1)
  expect space_in([before + justified[..on_first_page], justified[on_first_page..] + after])
    == space_in([before, after])
}

test "lines of dialogue show the normal space, even if they're all as long as each other" {
  speech = spaced(each(4, 8, 9), 12.0)
  ending = spaced(each(1, 3), 0.0)
  expect space_in([
    [first_line, loose_line, loose_line, loose_line, loose_line, loose_line, ending]
      + List.filled(7, speech),
  ]) == 250
}

test "full lines at a paragraph's indent aren't a quotation" {
  // The only short line has too few gaps, so the lower quarter of all the gaps has to do.
  expect space_in([[first_line, first_line, first_line, loose_line, spaced(3, 0.0)]]) is 412 | 413

  // Here no paragraph has a second line, to show what the indent is.
  expect space_in([[loose_line, first_line, first_line]]) is 412 | 413
}

fn space_of_book(style: Style, seed: u8, writer: Writer) -> Int {
  read_proofs(tsv_of(print(style, List.filled(6, long), seed), writer)).book.format.space
}

test "a scan's normal space isn't rounded to a whole pixel" {
  // The space is 11.46 pixels.
  expect (space_of_book(Style {}, 0, :tesseract) - 250).abs() <= 4
}

test "a long scan has the normal space of its PDF, to within a third of a pixel" (
  style: Style,
  seed: u8,
) {
  pixels_in_em = F64(style.size * style.breadth) / 24.0
  error = space_of_book(style, seed, :tesseract) - space_of_book(style, seed, :pdftotext)
  expect F64(error.abs()) / 1000.0 * pixels_in_em <= 1.0 / 3.0
}

test "a last line that was spaced out doesn't pass for normal" {
  even = spread(10, 0.0, 225.0)
  expect space_in([[first_line, even, even, loose_line, spread(4, 0.0, 120.0)]]) is 277 | 278
}

// An em is 10, and so is the text's size.
type WideGap = Int where 25 <= it <= 50
type AnySize = Int where 7 <= it <= 10
type SmallSize = Int where 7 <= it <= 9
type Column = Int where 1 <= it <= 3

type BackMatter =
  | two_columns(left: Column, gap: WideGap, right: Column, size: AnySize)
  | short_note(words: WordCount, size: SmallSize)
  | long_note(words: WordCount, size: SmallSize)

type BackPage = List<BackMatter> where 1 <= it.size <= 12

fn lines_of(matter: BackMatter) -> List<Printed> {
  match matter {
    :two_columns(left, gap, right, size) => {
      first = spaced(left, 0.0, size: F64(size))
      from = first.words[left - 1].left + F64(2 * size + gap)
      [Printed { words: first.words + spaced(right, from, size: F64(size)).words }.opening()]
    }
    :short_note(words, size) => [spaced(words, 0.0, size: F64(size)).opening()]
    :long_note(words, size) => [
      spread(11, 0.0, 225.0, size: F64(size)).opening(),
      spaced(words, 0.0, size: F64(size)),
    ]
  }
}

test "whatever index or notes follow the text, every line is counted and has its true stretch" (
  shape: Shape,
  back: [BackPage; 2],
  has_few_short_lines: Bool,
) {
  // With few short lines, the normal space is taken from the last lines of paragraphs.
  text = if has_few_short_lines {
    [first_line] + List.filled(15, spread(10, 0.0, 225.0)) + [last_line]
  } else {
    paragraph(shape) + filler + filler + filler
  }

  expect_read_as_printed([text] + back.map(page => page.flat_map(it => lines_of(it))))
}

test "a line keeps its say with a gap of just two ems, or in type that's over nine tenths" {
  gapped =
    [20.0, 20.1].map(gap => Printed { words: spaced(2, 0.0).words + spaced(1, 42.5 + gap).words })
  expect gapped.map(line => space_in([filler + List.filled(12, line)])) == [1125, 250]

  // The notes change the estimate of the em, so the space is compared with the measure.
  expect [9.1, 9.0].map(size => {
    format = read_proofs(csv_of([filler, List.filled(6, spaced(6, 0.0, size: size))])).book.format
    (format.measure + format.space / 2) / format.space
  }) == [99, 90]
}
