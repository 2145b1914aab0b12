// The numbers that are printed on the pages. A book's own places always go by the file's, so
// numbering it can't change what's found in it.
import json { Json }
import ./book { Book }
import ./roman { read_roman, write_roman }

pub const highest_given = 9999

// A page's printed number.
pub data Folio is Json { number: Int, is_roman: Bool = false }

// The number that she has given to a page of the file.
pub data Start is Json { key page: Int, folio: Folio }

pub type Numbering { pub readonly starts: List<Start> = [] }
  claim every start in @starts { start.can_be_given() }
  // They're in the order of the file, and no page has two.
  // allow(slow-guard): each of them is typed by hand.
  claim every later in 0..@starts.size {
    every earlier in 0..later { @starts[earlier].page < @starts[later].page }
  }

pub Numbering is Json

fn Start.can_be_given(self) -> Bool { @page >= 1 and 1 <= @folio.number <= highest_given }

pub fn Folio.text(self) -> Text {
  if @is_roman { write_roman(@number) } else { "{@number}" }
}

// It's none unless that's a number which she can give.
pub fn read_folio(text: Str) -> Folio? {
  if read_roman(text) is some(number) { return Folio { number, is_roman: true } }
  number = try text.parse_digits(10)
  if 1 <= number <= highest_given { Folio { number } } else { none }
}

pub fn Numbering.new() -> Numbering { Numbering {} }

pub fn Numbering.give(edit self, page: Int, folio: Folio) {
  require Start { page, folio }.can_be_given()
  claim @folio_of(page) == folio
  claim every it: Start {
    @starts.has(it) == (it == Start { page, folio } or (it.page != page and old @starts.has(it)))
  }

  @remove(page)
  @starts.insert(@starts.partition_point(it => it.page < page), Start { page, folio })
}

pub fn Numbering.remove(edit self, page: Int) {
  claim @starts == old @starts.filter(it => it.page != page)

  @starts.retain(it => it.page != page)
}

// The number that this page counts on from, unless it's before the first.
pub fn Numbering.start_for(self, page: Int) -> Start? { @starts.last_where(it => it.page <= page) }

pub fn Numbering.folio_of(self, page: Int) -> Folio {
  // Pages before the first that she has numbered keep the file's numbers.
  claim if (every start in @starts { page < start.page }) { result == Folio { number: page } }
  claim every start in @starts {
    if start.page <= page and not (any next in @starts { start.page < next.page <= page }) {
      result.number == start.folio.number + page - start.page
        and result.is_roman == start.folio.is_roman
    }
  }

  start = @start_for(page) else return Folio { number: page }
  Folio { ..start.folio, number: start.folio.number + (page - start.page) }
}

// The file's pages on the left and the right of this one's spread. A page that has no partner faces
// none.
pub fn Numbering.spread_of(self, page: Int) -> (Int?, Int?) {
  require page >= 1
  claim if @folio_of(page).number % 2 == 0 { result.0 == page } else { result.1 == page }
  claim if result is (some(left), some(right)) {
    right == left + 1 and @folio_of(left).number % 2 == 0 and @folio_of(right).number % 2 != 0
  }

  if @is_on_right(page) {
    (if page > 1 and not @is_on_right(page - 1) { page - 1 } else { none }, page)
  } else {
    (page, if @is_on_right(page + 1) { page + 1 } else { none })
  }
}

fn Numbering.is_on_right(self, page: Int) -> Bool { @folio_of(page).number % 2 != 0 }

// What a page is called. It has a `file_page` if another page that has lines has the same number.
pub data PageName { number: Text, file_page: Int? }

// `pages` has the file's pages that have lines, under their printed numbers.
pub type PageNames { numbering: Numbering, pages: Map<Text, List<Int>> }

pub fn PageNames.new(book: Book, numbering: Numbering) -> PageNames {
  claim result.numbering == numbering
  claim every line in book.lines {
    result.pages.get(numbering.folio_of(line.place.page).text()) is some(pages)
      and pages.has(line.place.page)
  }

  claim every number, pages in result.pages {
    every page in pages { numbering.folio_of(page).text() == number }
  }

  var pages = Map<Text, List<Int>>()
  for at, line in book.lines {
    page = line.place.page
    if at > 0 and book.lines[at - 1].place.page == page { continue }
    pages.get_or_insert(numbering.folio_of(page).text(), []).push(page)
  }

  PageNames { numbering, pages }
}

pub fn PageNames.number_of(self, page: Int) -> Text { @numbering.folio_of(page).text() }

pub fn PageNames.name_of(self, page: Int) -> PageName {
  number = @number_of(page)
  is_shared = @pages.get(number)?.any(other => other != page) else false
  PageName { number, file_page: if is_shared { page } else { none } }
}

// However the pages are numbered, a place never names two lines.
pub proof fn a_name_is_one_page(book: Book, numbering: Numbering, one: Int, other: Int) {
  require 0 <= one < book.lines.size and 0 <= other < book.lines.size
  claim if PageNames(book, numbering) returns names {
    (page, other_page) = (book.lines[one].place.page, book.lines[other].place.page)
    if names.name_of(page) returns name and names.name_of(other_page) returns other_name {
      (name == other_name) == (page == other_page)
    }
  }
}

pub proof fn an_unnumbered_page_has_the_files_number(book: Book, page: Int) {
  claim if PageNames(book, Numbering()) returns names and names.name_of(page) returns name {
    name.number == "{page}" and name.file_page is none
  }
}

pub fn PageNames.has_repeats(self) -> Bool { @pages.any((_, pages) => pages.size > 1) }

// The pages that have lines and this number. One that only has it from the file comes last.
pub fn PageNames.pages_called(self, number: Str) -> List<Int> {
  (@pages.get(number) else return []).sorted_by(page => @numbering.start_for(page) is none)
}
