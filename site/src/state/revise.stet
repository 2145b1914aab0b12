// The earlier proofs, for as long as the book on the desk is their revise.
import ./desk
import ./review
import ../revising/carrying { Outcome, changes_between }
import ../revising/verdicts { Comparison, Ruling, Verdict, accounts_by, accounts_of, compare }
import ../rules/book { Book }
import ../rules/numbering { PageNames }

pub data Earlier { title: Text, book: Book, fingerprint: Int }

pub var earlier: Earlier? = none

// What became of each request as the revise was opened, under its earlier paragraph's number.
pub var outcomes = Map<Int, Outcome>()

// Whether the list has only the entries that need a look.
pub var is_narrowed = false

// The paragraph that's shown beside its earlier setting.
pub var on_show: Int? = none

live comparisons: List<Comparison> = @earlier.map(it => compare(it.book, desk.book)) else []

pub live rulings = find_rulings()

live by_paragraph = Map.of_pairs(@rulings.filter_map(it => (try it.pair.revised, it)))

// This is called just before the revise takes the book's place.
pub fn begin() {
  @earlier = Earlier { title: desk.title, book: desk.book, fingerprint: desk.fingerprint }
}

pub fn end() { (@earlier, @outcomes, @is_narrowed) = (none, Map(), false) }

// This is called whenever another book has been put on the desk.
pub fn carry_over() {
  Earlier { book, fingerprint, .. } = @earlier else return
  desk.start_numbering_from(fingerprint)
  @outcomes = review.carry_from(
    book,
    fingerprint,
    changes_between(book, desk.book, @comparisons, desk.standards),
  )
}

pub fn Earlier.page_names(self) -> PageNames { PageNames(@book, desk.numbering_for(@fingerprint)) }

pub fn verdict_on(paragraph: Int) -> Verdict? { (try @by_paragraph.get(paragraph)).verdict }

pub fn partner_of(paragraph: Int) -> Int? { (try @by_paragraph.get(paragraph)).pair.earlier }

pub fn show(paragraph: Int?) { @on_show = paragraph }

pub fn toggle_narrowing() { @is_narrowed = not @is_narrowed }

pub fn is_listed(paragraph: Int) -> Bool {
  not @is_narrowed
    or @by_paragraph[paragraph].needs_a_look(review.stance_on(paragraph), desk.standards)
}

fn find_rulings() -> List<Ruling> {
  Earlier { book, .. } = @earlier else return []
  before = accounts_by(book, desk.standards)
  now = accounts_of(desk.book, desk.all_findings, desk.standards)
  @comparisons.map(it => it.ruling(before, now))
}
