// Rivers of white, which are gaps that line up down a paragraph.
import ./book { Book, Line, is_next_line }
import ./spacing { Gap, gaps_of }

part proofs/rivers

// A river has one gap in each line, from the line at `first` down.
pub data River { first: Int, gaps: List<Gap> } where not gaps.is_empty()

fn River.mouth(self) -> Gap { @gaps[@gaps.size - 1] }

// Where a river forks, the branches have the same source.
fn River.source(self) -> (Int, Int) { (@first, @gaps[0].left) }

// The brief's rule: a river passes only through overlapping gaps on consecutive lines of one page.
pub spec fn is_true_river(book: Book, river: River) -> Bool {
  0 <= river.first
    and river.first + river.gaps.size <= book.lines.size
    and (every step, gap in river.gaps { lies_between_words(gap, book.lines[river.first + step]) })
    and every step in 1..river.gaps.size {
      is_next_line(book.lines[river.first + step - 1], book.lines[river.first + step])
        and share_white(river.gaps[step - 1], river.gaps[step])
    }
}

spec fn lies_between_words(gap: Gap, line: Line) -> Bool {
  any i in 0..line.words.size - 1 {
    gap.left == line.words[i].right and gap.right == line.words[i + 1].left
  }
}

spec fn share_white(above: Gap, below: Gap) -> Bool {
  max(above.left, below.left) < min(above.right, below.right)
}

// It's a true river, and each of its gaps shares at least half a space with the next.
pub spec fn is_plain_to_see(book: Book, river: River) -> Bool {
  is_true_river(book, river) and every step in 1..river.gaps.size {
    (above, below) = (river.gaps[step - 1], river.gaps[step])
    every left in [above.left, below.left] {
      every right in [above.right, below.right] { 2 * (right - left) >= book.format.space }
    }
  }
}

// The first runs down every line that the second does.
pub spec fn spans(river: River, course: River) -> Bool {
  river.first <= course.first and course.first + course.gaps.size <= river.first + river.gaps.size
}

// Some gap is in both rivers.
pub spec fn share_a_gap(one: River, other: River) -> Bool {
  end = min(one.first + one.gaps.size, other.first + other.gaps.size)
  any at in max(one.first, other.first)..end {
    one.gaps[at - one.first] == other.gaps[at - other.first]
  }
}

// Gaps that barely touch don't catch the eye, so they have to share half of a normal space.
fn flows_into(book: Book, above: Gap, below: Gap) -> Bool {
  2 * (min(above.right, below.right) - max(above.left, below.left)) >= book.format.space
}

// Finds the rivers that run through at least `shortest` lines. Of a river that forks, or two that
// meet, only the longest course is given.
pub fn find_rivers(book: Book, shortest: Int) -> List<River> {
  claim every river in result { is_plain_to_see(book, river) and river.gaps.size >= shortest }

  // That includes this, but this is the brief's own rule, and has to hold whatever counts as plain.
  claim every river in result { is_true_river(book, river) }

  // One that isn't given itself has one that's given running down all of its lines.
  claim every course: River {
    if is_plain_to_see(book, course) and course.gaps.size >= shortest {
      any river in result { spans(river, course) }
    }
  }

  claim every later in 0..result.size {
    every earlier in 0..later { not share_a_gap(result[earlier], result[later]) }
  }

  var found = Map<(Int, Int), River>(), streams = List<River>()
  for at in 0..book.lines.size {
    // Each course so far has been found, or has run into a stream that's still flowing.
    invariant none_is_lost(book, found, streams, shortest, at)

    // Only one river is kept for each source, so this is why no two have a gap in common.
    invariant only_fork(found.values(), found.values())

    spec above = streams
    spec before = found
    streams = flow_through(book, at, streams)
    proof still_only_fork(above, streams, found.values(), at)
    file_ended(book, at, streams, shortest, edit found)
    proof still_none_is_lost(book, before, found, above, streams, shortest, at)
  }

  found.values()
}

// A branch that ends lower down is longer, so it takes the place of any before it.
fn file_ended(
  book: Book,
  at: Int,
  streams: [River],
  shortest: Int,
  edit found: Map<(Int, Int), River>,
) {
  proved require every stream in streams { reaches(book, stream, at) }
  proved require are_filed(book, found, shortest, at)
  claim are_filed(book, found, shortest, at + 1)
  claim every river in found.values() { (old found).values().has(river) or streams.has(river) }
  claim keeps_spans(book, old found, found, streams, shortest)

  for stream in streams {
    if stream.gaps.size >= shortest and not flows_on(book, stream) {
      found[stream.source()] = stream
    }
  }
}

// Given the longest stream that reaches each gap of the line above, finds those for this line.
fn flow_through(book: Book, at: Int, above: [River]) -> List<River> {
  require 0 <= at < book.lines.size
  proved require every stream in above { reaches(book, stream, at - 1) }
  claim every stream in result { reaches(book, stream, at) }
  claim every stream in result { comes_from(stream, above) }
  claim if are_longest(book, above, at - 1) { are_longest(book, result, at) }
  claim carry_on(book, above, result) and have_own_mouths(result)

  gaps_of(book.lines[at]).map(gap => longest_into(book, at, gap, above))
}

fn longest_into(book: Book, at: Int, gap: Gap, above: [River]) -> River {
  require 0 <= at < book.lines.size
  proved require lies_between_words(gap, book.lines[at])
  proved require every stream in above { reaches(book, stream, at - 1) }
  claim reaches(book, result, at) and result.mouth() == gap and comes_from(result, above)
  claim every stream in above {
    if book.continues_column(at) and flows_into(book, stream.mouth(), gap) {
      result.first <= stream.first
    }
  }

  var longest = River { first: at, gaps: [gap] }
  if not book.continues_column(at) { return longest }
  for stream in above {
    if stream.first < longest.first and flows_into(book, stream.mouth(), gap) {
      longest = River { first: stream.first, gaps: stream.gaps + [gap] }
    }
  }

  longest
}

fn flows_on(book: Book, stream: River) -> Bool {
  next = stream.first + stream.gaps.size
  next < book.lines.size
    and book.continues_column(next)
    and gaps_of(book.lines[next]).any(gap => flows_into(book, stream.mouth(), gap))
}
