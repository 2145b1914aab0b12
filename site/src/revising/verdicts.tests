import ../reading/press { Style, print, tsv_of }
import ../reading/printed { Printed, blank, csv_of, filler, spaced, spread }
import ../reading/proofs { read_proofs }
import ../reading/whole_books { long }
import ../sample_proofs { bad, good, indented_by, loose, tracked_to }

fn read(pages: [List<Printed>]) -> Book { read_proofs(csv_of(pages)).book }

fn verdicts(earlier: Book, revised: Book, standards: Standards = Standards {}) -> List<Verdict> {
  (before, now) = (accounts_by(earlier, standards), accounts_by(revised, standards))
  compare(earlier, revised).filter_map(it => it.verdict(before, now))
}

fn verdicts_on(earlier: List<Printed>, revised: List<Printed>) -> List<Verdict> {
  verdicts(read([earlier + filler]), read([filler + revised]))
}

test "each setting of a paragraph against each other, and against none" {
  settings = [[], good("book"), loose("book"), bad("book")].list()
  expect settings.map(
    earlier => settings.map(revised => verdicts_on(earlier, revised).map(it => it.name).join(" "))
  )
    == [
      ["", "", "new", "new"],
      ["", "", "new", "new"],
      ["gone", "fixed", "same", "worse"],
      ["gone", "fixed", "better", "same"],
    ]
}

test "a paragraph with the same points is Level if a word, a comma or its tracking is changed" {
  var revised = loose("book")
  match each("word", "comma", "tracking") {
    "word" => revised[1].words[0].text = "boot"
    "comma" => revised[2].words[0].text = "book,"
    else => for edit word in revised[2].words { (word.left, word.width) = (word.left * 0.98, 19.6) }
  }

  expect verdicts_on(loose("book"), revised) == [:level]
}

test "a paragraph isn't set alike if any line's indent changes by half an em, either way" {
  expect [6.0, 7.0, 7.1, 16.9, 17.0].map(it => verdicts_on(loose("book"), indented_by(it, "book")))
    == [[:level], [:level], [:same], [:same], [:level]]

  (last_indent, verdict) = each((4.9, Verdict.same), (5.0, Verdict.level))
  revised = loose("book")[..2] + [spaced(8, last_indent).saying("book")]
  expect verdicts_on(loose("book"), revised) == [verdict]
}

test "a paragraph isn't set alike if any line's white changes by half an em in all, either way" {
  // The line is drawn in at its end, and is still full or still short.
  (at, count, left, right) = each((0, 9, 12.0, 225.0), (1, 9, 0.0, 225.0), (3, 8, 0.0, 177.5))
  [one, slight, other] = [0.0, 4.9, 5.0].map(less => {
    var lines = loose("book")[..2] + loose("book")[1..]
    lines[at] = spread(count, left, right - less).saying("book")
    read([lines + filler]).text_of(0)
  }) else return

  expect are_set_alike(one, slight) and are_set_alike(slight, one)
  expect not are_set_alike(one, other) and not are_set_alike(other, one)
}

test "white that's moved from one line to another is seen" {
  var earlier = tracked_to(20.7, "book")
  for i, edit word in earlier[2].words { (word.left, word.width) = (F64(i) * 22.6, 19.2) }
  expect verdicts_on(earlier, loose("book")) == [:new]
}

test "a fault that rounding makes or unmakes leaves a paragraph the Same" {
  var wider = loose("book")
  wider[1] = spread(9, 0.0, 225.3).saying("book")
  (one, other) = (read([loose("book") + filler]), read([wider + filler]))
  standards = Standards { loose_above: 225 }
  expect [one, other].map(book => inspect(book, standards).size) == [0, 1]
  expect verdicts(one, other, standards: standards) == [:same]
  expect verdicts(other, one, standards: standards) == [:same]
}

// It has four lines, and is loose on the third.
const four_lines =
  (good("book")[..2] + [spread(9, 0.0, 225.0), spaced(7, 0.0)]).map(line => line.saying("book"))

const caption: List<Printed> = [blank, spaced(3, 80.0, size: 8.0).saying("gull"), blank]

fn with_page_turn(after: Int) -> Book {
  read([filler + four_lines[..after], four_lines[after..] + filler])
}

fn with_picture(after: Int) -> Book {
  read([filler + four_lines[..after] + caption + four_lines[after..] + filler])
}

test "a break that makes no fault leaves it the Same, and a caption's lines aren't counted" {
  whole = read([four_lines + filler + filler])
  expect verdicts(whole, with_page_turn(2)) == [:same]
  expect with_picture(2).lines.any(line => line.is_caption)
  expect verdicts(whole, with_picture(2)) == [:same]
}

test "a break that strands a line makes it Worse, even where there was a picture" {
  expect verdicts(with_page_turn(2), with_page_turn(3)) == [:worse]
  expect verdicts(with_page_turn(3), with_page_turn(1)) == [:better]
  expect verdicts(with_picture(3), with_page_turn(3)) == [:worse]
}

test "a book that's only scaled and moved to other pages is the Same throughout" (
  style: Style,
  seed: u8,
  scale: u8,
) {
  before = print(Style { ..style, furniture: :bare }, [long], seed)
  times = 1.0 + F64(scale) / 100.0
  var after = copy before
  for edit slug in after {
    (slug.page, slug.baseline, slug.size) =
      (slug.page + 2, slug.baseline * times, slug.size * times)
    for edit sort in slug.sorts {
      (sort.left, sort.width) = (sort.left * times, sort.width * times)
    }
  }

  [one, other] = [before, after].map(it => read_proofs(tsv_of(it, :pdftotext)).book) else return
  found = verdicts(one, other, standards: Standards { loose_above: 120, river_lines: 3 })
  expect not found.is_empty() and found.all(verdict => verdict == :same)
}
