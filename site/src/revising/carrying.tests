import ./verdicts { compare }
import ../reading/printed { Printed, csv_of, filler }
import ../reading/proofs { read_proofs }
import ../rules/book { Format }
import ../rules/findings { inspect, kind_of }
import ../rules/ticks { fingerprint_of, tick_for }
import ../sample_proofs { bad, good, indented_by, loose }
import ../setting/sample
import ../setting/typesetter { Design, PageDepth, typeset }

pub data Opened { book: Book, edition: Edition }

fn opened(book: Book) -> Opened {
  ticks = Map.of(book.paragraphs(), paragraph => (paragraph, tick_for(book, paragraph)))
  Opened { book, edition: Edition { id: fingerprint_of(book), ticks } }
}

pub fn read(lines: List<Printed>) -> Opened { opened(read_proofs(csv_of([lines + filler])).book) }

pub fn revise(
  edit ledger: Ledger,
  earlier: Opened,
  revised: Opened,
  standards: Standards = Standards {},
) -> Map<Int, Outcome> {
  comparisons = compare(earlier.book, revised.book)
  changes = changes_between(earlier.book, revised.book, comparisons, standards)
  carry_over(edit ledger, earlier.edition, revised.edition, changes, standards)
}

pub fn stance(ledger: Ledger, proofs: Opened, paragraph: Int) -> Stance {
  ledger.decision_on(proofs.edition, paragraph)?.stance else :clear
}

pub const ticked = Stance.ticked([])
pub const asked = Stance.asked(Request { note: "Please" })
const asked_before = Stance.asked(Request { note: "Please", is_repeat: true })

pub fn ledger_with(proofs: Opened, paragraph: Int, stance: Stance) -> Ledger {
  var ledger = Ledger()
  ledger.decide(proofs.edition, paragraph, stance)
  ledger
}

test "a paragraph that stays in its place and gains a fault loses its tick, in the revise alone" {
  // The first line goes from 185% to 205%.
  (first, second) = (read(indented_by(8.0, "book")), read(indented_by(4.0, "book")))
  var ledger = ledger_with(first, 0, ticked)
  expect stance(ledger, second, 0) == ticked
  _ = revise(edit ledger, first, second)
  expect (stance(ledger, first, 0), stance(ledger, second, 0)) == (ticked, :clear)
}

test "a paragraph doesn't get the request of a twin whose place it takes" {
  (first, second) =
    (read(loose("book") + loose("book")), read(good("pony") + loose("book") + loose("book")))
  var ledger = ledger_with(first, 1, asked)
  _ = revise(edit ledger, first, second)
  expect [1, 2].map(it => stance(ledger, second, it)).list() == [:clear, asked_before]
}

test "a request on a paragraph that has no findings is carried over, or else isn't found" {
  (first, second) = (read(loose("book") + loose("pond")), read(good("book")))
  var ledger = ledger_with(first, 0, asked)
  ledger.decide(first.edition, 1, asked)
  outcomes = revise(edit ledger, first, second, standards: Standards { loose_above: 250 })
  expect outcomes.values().map(it => it.fate) == [:carried, :not_found]
  expect stance(ledger, second, 0) == asked_before

  // By the usual standards, that one has been done.
  expect revise(edit ledger, first, second)[0].fate == :done and stance(ledger, second, 0) == :clear
}

test "if the same proofs come back, a request has been asked before" {
  first = read(loose("book"))
  var ledger = ledger_with(first, 0, asked)
  expect revise(edit ledger, first, first)[0].fate == :carried
  expect stance(ledger, first, 0) == asked_before
}

test "comparing a revise with the wrong book loses nothing that it had" {
  (first, second) = (read(loose("book")), read(bad("book")))
  var ledger = ledger_with(first, 0, asked)
  for earlier in [first, read(loose("pond")), read(good("book"))] {
    _ = revise(edit ledger, earlier, second)
    expect stance(ledger, second, 0) == asked_before
  }
}

test "a request is still her own after she has made the same one in other proofs" {
  (first, other) = (read(loose("book")), read(loose("book") + good("pony")))
  second = read(bad("book"))
  var ledger = ledger_with(first, 0, asked)
  ledger.decide(other.edition, 0, asked)
  _ = revise(edit ledger, first, second)
  _ = revise(edit ledger, second, first)
  expect stance(ledger, first, 0) == asked
}

// Each fault's kind and lines. These books have no captions.
fn faults_by(book: Book, standards: Standards) -> List<(Int, Int, Int, Int)> {
  inspect(book, standards).map(it => {
    first = it.at - book.lines_of(it.paragraph).0
    (it.paragraph, Int(kind_of(it.fault)), first, it.line_count())
  })
}

const chapter: Text = sample.manuscript().first_bytes(9000)

type Space = Int where 235 <= it <= 265

// Other page breaks make and cut rivers, stacks and widows, and another space moves every stretch.
fn set_chapter(depth: PageDepth, space: Space) -> Opened {
  set = typeset(chapter, Design { lines_per_page: depth, measure: 18 })
  var book = Book(Format { ..set.format, space })
  for line in set.lines { book.add(line) }
  opened(book)
}

test "by any standards, a carried tick shows just if each fault was there before" (
  depths: (PageDepth, PageDepth),
  space: Space,
  at_first: Standards,
  later: Standards,
) {
  (first, second) = (set_chapter(depths.0, 250), set_chapter(depths.1, space))
  var ledger = Ledger()
  for paragraph in first.book.paragraphs() { ledger.decide(first.edition, paragraph, ticked) }
  if first.edition.id == second.edition.id { return }
  _ = revise(edit ledger, first, second, standards: at_first)

  for standards in [at_first, later] {
    new_faults = [at_first, standards].flat_map(it => {
      before = faults_by(first.book, it)
      faults_by(second.book, it).filter(fault => not before.has(fault))
    })

    for paragraph in second.book.paragraphs() {
      expect stance(ledger, second, paragraph).is_ticked(standards)
        == new_faults.all(fault => fault.0 != paragraph)
    }
  }
}

type Which = Int where 0 <= it <= 3
type Choice = tick | ask | clear
type Step = open(Which) | compare(Which) | choose(paragraph: Which, choice: Choice)

// Many of their paragraphs are in the same places.
const shelf = [
  read(loose("book") + loose("book") + loose("pond") + loose("hook")),
  read(loose("book") + good("book") + bad("pond") + loose("hook")),
  read(loose("hook") + loose("book") + loose("book") + loose("body")),
  read(loose("book") + loose("book") + loose("pond") + good("pony")),
]

test "in any session, her own word stands, no request is lost, and the earlier proofs keep theirs" (
  steps: List<Step>,
) {
  var ledger = Ledger(), open = 0, hers = Map<(Int, Int), Stance>()
  for step in steps {
    match step {
      :open(which) => open = which
      :choose(paragraph, choice) => {
        chosen = [ticked, asked, :clear][Int(choice)]
        ledger.decide(shelf[open].edition, paragraph, chosen)
        hers[(open, paragraph)] = chosen
        expect stance(ledger, shelf[open], paragraph) == chosen
      }
      :compare(which) => {
        if which == open { continue }
        (first, second) = (shelf[open], shelf[which])
        before = List.filled_by(4, it => stance(ledger, first, it))

        // Until it's compared, a book follows her latest word on a paragraph in any other.
        for paragraph, shown in before {
          if hers.has((open, paragraph)) { hers[(open, paragraph)] = shown }
        }

        outcomes = revise(edit ledger, first, second)
        expect List.filled_by(4, it => stance(ledger, first, it)) == before

        for comparison in compare(first.book, second.book) {
          (from, to) = (comparison.pair.earlier, comparison.pair.revised)
          own = to.map(it => hers.get((which, it))) else none
          if to is some(paragraph) and own is some(chosen) {
            expect stance(ledger, second, paragraph) == chosen
          }

          if from is some(paragraph) and before.get(paragraph) is some(:asked(_)) {
            fate = outcomes[paragraph].fate
            expect (fate == :not_found) == (to is none)
            if to is some(partner) and own is none {
              expect stance(ledger, second, partner)
                == (if fate == :done { :clear } else { asked_before })
            }
          }
        }

        open = which
      }
    }
  }
}
