// The earlier proofs, for as long as the book on the desk is their revise.
import ./desk
import ../revising/verdicts { Account, Comparison, Verdict, accounts_of, compare }
import ../rules/book { Book }
import ../rules/findings { inspect }

pub data Earlier { title: Text, book: Book }

pub var earlier: Earlier? = none

live comparisons: List<Comparison> = @earlier.map(it => compare(it.book, desk.book)) else []

// Each comparison that has a verdict by the present standards.
pub live rulings = find_rulings()

live verdicts = Map.of_pairs(@rulings.filter_map(((it, verdict)) => (try it.pair.revised, verdict)))

// This is called just before the revise takes the book's place.
pub fn begin() { @earlier = Earlier { title: desk.title, book: desk.book } }

pub fn end() { @earlier = none }

pub fn verdict_on(paragraph: Int) -> Verdict? { @verdicts.get(paragraph) }

fn find_rulings() -> List<(Comparison, Verdict)> {
  Earlier { book, .. } = @earlier else return []
  before = accounts_of(book, inspect(book, desk.standards), desk.standards)
  now = accounts_of(desk.book, desk.all_findings, desk.standards)
  @comparisons.filter_map(it => (it, try it.verdict(before, now)))
}
