// Lays a book out along the strip. Every page gets the same number of slots, and each of its lines
// takes one, so a chapter's end or a blank page shows as a gap.
import ../rules/book { Book }
import ../rules/spacing { stretch_of }

// Two facing pages, and their lines' indexes, which run up to `end`. The left page is the even one.
pub data Spread { key left_page: Int, first: Int, end: Int }

pub data Chapter { key slot: Int, title: Text }

pub data Atlas {
  page_slots: Int,
  page_count: Int,
  // The height of the text on the fullest page.
  depth: Int,
  spreads: List<Spread> = [],
  chapters: List<Chapter> = [],
  // These two have an item for each line of the book.
  slots: List<Int> = [],
  stretches: List<Int?> = [],
}

const fewest_page_slots = 16

pub fn Atlas.new(book: Book) -> Atlas {
  var page_sizes = Map<Int, Int>()
  for line in book.lines { page_sizes.get_or_insert(line.place.page, 0) += 1 }
  page_slots = max(page_sizes.values().max() else 0, fewest_page_slots)
  depth = (book.lines.map(line => line.top).max() else 0) + book.format.leading

  var atlas = Atlas { page_slots, page_count: page_sizes.size, depth }
  for at in 0..book.lines.size { atlas.add_line(book, at) }
  atlas
}

fn Atlas.add_line(edit self, book: Book, at: Int) {
  line = book.lines[at]
  side = line.place.page.floor_mod(2)
  left_page = line.place.page - side
  if @spreads.last()?.left_page != left_page {
    @spreads.push(Spread { left_page, first: at, end: at })
  }

  @spreads[@spreads.size - 1].end = at + 1

  starts_page = at == 0 or book.lines[at - 1].place.page != line.place.page
  slot = if starts_page {
    (2 * (@spreads.size - 1) + side) * @page_slots
  } else {
    @slots[at - 1] + 1
  }

  @slots.push(slot)
  @stretches.push(stretch_of(book, at))

  if not line.is_heading { return }
  if not starts_page and book.lines[at - 1].is_heading {
    @chapters[@chapters.size - 1].title.add(" {line.text()}")
  } else {
    @chapters.push(Chapter { slot, title: line.text() })
  }
}

pub fn Atlas.spread_slots(self) -> Int { 2 * @page_slots }

pub fn Atlas.slot_count(self) -> Int { @spreads.size * @spread_slots() }

// The index of the first line that's in this slot or a later one.
pub fn Atlas.line_from(self, slot: Int) -> Int { @slots.partition_point(taken => taken < slot) }

pub fn Atlas.line_nearest(self, slot: Int) -> Int {
  next = min(@line_from(slot), @slots.size - 1)
  if next > 0 and slot - @slots[next - 1] < @slots[next] - slot { next - 1 } else { next }
}

// The index of the spread that has this slot.
pub fn Atlas.spread_at(self, slot: Int) -> Int { min(slot / @spread_slots(), @spreads.size - 1) }

pub fn Atlas.page_at(self, slot: Int) -> Int {
  @spreads[@spread_at(slot)].left_page + slot / @page_slots % 2
}

// The slots of the chapter that has this one. What comes before the first heading counts as a
// chapter.
pub fn Atlas.chapter_around(self, slot: Int) -> (Int, Int) {
  start = @chapters.last_where(chapter => chapter.slot <= slot)?.slot else 0
  end = @chapters.first_where(chapter => chapter.slot > slot)?.slot else @slot_count()
  (start, end)
}
