// Lays a book out along the strip. Every page gets the same number of slots, and each of its lines
// takes one, so a chapter's end or a blank page shows as a gap.
import ../rules/book { Book }
import ../rules/numbering { Numbering }
import ../rules/spacing { stretch_of }

// Two facing pages of the file, and their lines' indexes, which run up to `end`. A page that has no
// partner faces none.
pub data Spread { left: Int?, right: Int?, key first: Int, end: Int }

pub data Chapter { key slot: Int, title: Text }

pub data Atlas {
  numbering: Numbering,
  page_slots: Int,
  page_count: Int,
  // The height of the text on the fullest page.
  depth: Int,
  spreads: List<Spread> = [],
  chapters: List<Chapter> = [],
  // These two have an item for each line of the book.
  slots: List<Int> = [],
  stretches: List<Int?> = [],
}

const fewest_page_slots = 16

pub fn Atlas.new(book: Book, numbering: Numbering = Numbering()) -> Atlas {
  var page_sizes = Map<Int, Int>()
  for line in book.lines { page_sizes.get_or_insert(line.place.page, 0) += 1 }
  page_slots = max(page_sizes.values().max() else 0, fewest_page_slots)
  depth = (book.lines.map(line => line.top).max() else 0) + book.format.leading

  var atlas = Atlas { numbering, page_slots, page_count: page_sizes.size, depth }
  for at in 0..book.lines.size { atlas.add_line(book, at) }
  atlas
}

fn Atlas.add_line(edit self, book: Book, at: Int) {
  line = book.lines[at]
  starts_page = at == 0 or book.lines[at - 1].place.page != line.place.page
  slot = if starts_page { @add_page(line.place.page, at) } else { @slots[at - 1] + 1 }
  @spreads[@spreads.size - 1].end = at + 1
  @slots.push(slot)
  @stretches.push(stretch_of(book, at))

  if not line.is_heading { return }
  if not starts_page and book.lines[at - 1].is_heading {
    @chapters[@chapters.size - 1].title.add(" {line.text()}")
  } else {
    @chapters.push(Chapter { slot, title: line.text() })
  }
}

// Returns its first slot. `at` is the index of its first line.
fn Atlas.add_page(edit self, page: Int, at: Int) -> Int {
  (left, right) = @numbering.spread_of(page)
  if @spreads.last()?.right != page { @spreads.push(Spread { left, right, first: at, end: at }) }
  (2 * (@spreads.size - 1) + (if right == page { 1 } else { 0 })) * @page_slots
}

// `side` is 0 for the left, and 1 for the right.
pub fn Spread.page_on(self, side: Int) -> Int? {
  if side == 0 { @left } else { @right }
}

pub fn Atlas.spread_slots(self) -> Int { 2 * @page_slots }

pub fn Atlas.slot_count(self) -> Int { @spreads.size * @spread_slots() }

// The index of the first line that's in this slot or a later one.
pub fn Atlas.line_from(self, slot: Int) -> Int { @slots.partition_point(taken => taken < slot) }

pub fn Atlas.line_nearest(self, slot: Int) -> Int {
  next = min(@line_from(slot), @slots.size - 1)
  if next > 0 and slot - @slots[next - 1] < @slots[next] - slot { next - 1 } else { next }
}

// The index of the spread that has this slot.
pub fn Atlas.spread_at(self, slot: Int) -> Int { min(slot / @spread_slots(), @spreads.size - 1) }

pub fn Atlas.side_at(self, slot: Int) -> Int { slot / @page_slots % 2 }

pub fn Atlas.page_at(self, slot: Int) -> Int? { @spreads[@spread_at(slot)].page_on(@side_at(slot)) }

// The slots of the chapter that has this one. What comes before the first heading counts as a
// chapter.
pub fn Atlas.chapter_around(self, slot: Int) -> (Int, Int) {
  start = @chapters.last_where(chapter => chapter.slot <= slot)?.slot else 0
  end = @chapters.first_where(chapter => chapter.slot > slot)?.slot else @slot_count()
  (start, end)
}
