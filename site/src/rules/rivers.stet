// Rivers of white, which are gaps that line up down a paragraph.
import ./book { Book, Line, is_next_line }
import ./spacing { Gap, gaps_of }

// A river has one gap in each line, from the line at `first` down.
pub data River { first: Int, gaps: List<Gap> } where not gaps.is_empty()

fn River.mouth(self) -> Gap { @gaps[@gaps.size - 1] }

// Where a river forks, the branches have the same source.
fn River.source(self) -> (Int, Int) { (@first, @gaps[0].left) }

// The brief's rule: a river passes only through overlapping gaps on consecutive lines of one page.
pub spec fn is_true_river(book: Book, river: River) -> Bool {
  0 <= river.first
    and river.first + river.gaps.size <= book.lines.size
    and (every step, gap in river.gaps { lies_between_words(gap, book.lines[river.first + step]) })
    and every step in 1..river.gaps.size {
      is_next_line(book.lines[river.first + step - 1], book.lines[river.first + step])
        and share_white(river.gaps[step - 1], river.gaps[step])
    }
}

spec fn lies_between_words(gap: Gap, line: Line) -> Bool {
  any i in 0..line.words.size - 1 {
    gap.left == line.words[i].right and gap.right == line.words[i + 1].left
  }
}

spec fn share_white(above: Gap, below: Gap) -> Bool {
  max(above.left, below.left) < min(above.right, below.right)
}

// Some gap is in both rivers.
pub spec fn share_a_gap(one: River, other: River) -> Bool {
  any at in max(one.first, other.first)..min(
    one.first + one.gaps.size,
    other.first + other.gaps.size,
  ) {
    one.gaps[at - one.first] == other.gaps[at - other.first]
  }
}

// Gaps that barely touch don't catch the eye, so they have to share half of a normal space.
fn flows_into(book: Book, above: Gap, below: Gap) -> Bool {
  2 * (min(above.right, below.right) - max(above.left, below.left)) >= book.format.space
}

// Finds the rivers that run through at least `shortest` lines. Of a river that forks, or two that
// meet, only the longest course is given.
pub fn find_rivers(book: Book, shortest: Int) -> List<River> {
  claim every river in result { is_true_river(book, river) and river.gaps.size >= shortest }
  claim every later in 0..result.size {
    every earlier in 0..later { not share_a_gap(result[earlier], result[later]) }
  }

  var found = Map<(Int, Int), River>(), streams = List<River>()
  for at in 0..book.lines.size {
    invariant every stream in streams { reaches(book, stream, at - 1) }
    invariant every source, river in found {
      river.source() == source and river.first + river.gaps.size <= at
    }

    invariant every one in streams {
      every other in streams { only_fork(one, other) }
    }

    invariant every one in streams {
      every _, other in found { only_fork(one, other) }
    }

    invariant every _, one in found {
      every _, other in found { only_fork(one, other) }
    }

    streams = flow_through(book, at, streams)

    // A branch that ends lower down is longer, so it takes the place of any before it.
    for stream in streams {
      if stream.gaps.size >= shortest and not flows_on(book, stream) {
        found[stream.source()] = stream
      }
    }
  }

  found.values()
}

// Given the longest stream that reaches each gap of the line above, finds those for this line.
fn flow_through(book: Book, at: Int, above: [River]) -> List<River> {
  require 0 <= at < book.lines.size
  proved require every stream in above { reaches(book, stream, at - 1) }
  claim every stream in result { reaches(book, stream, at) }
  claim every stream in result { comes_from(stream, above) }
  claim every one in result {
    every other in result {
      if one.mouth() == other.mouth() { one == other }
    }
  }

  gaps_of(book.lines[at]).map(gap => longest_into(book, at, gap, above))
}

fn longest_into(book: Book, at: Int, gap: Gap, above: [River]) -> River {
  require 0 <= at < book.lines.size
  proved require lies_between_words(gap, book.lines[at])
  proved require every stream in above { reaches(book, stream, at - 1) }
  claim reaches(book, result, at) and result.mouth() == gap and comes_from(result, above)

  var longest = River { first: at, gaps: [gap] }
  if not book.continues_column(at) { return longest }
  for stream in above {
    if stream.first < longest.first and flows_into(book, stream.mouth(), gap) {
      longest = River { first: stream.first, gaps: stream.gaps + [gap] }
    }
  }

  longest
}

spec fn reaches(book: Book, stream: River, at: Int) -> Bool {
  is_true_river(book, stream) and stream.first + stream.gaps.size - 1 == at
}

spec fn comes_from(stream: River, above: [River]) -> Bool {
  stream.gaps.size == 1 or any upper in above {
    upper.first == stream.first and stream.gaps == upper.gaps + [stream.mouth()]
  }
}

spec fn only_fork(one: River, other: River) -> Bool {
  if share_a_gap(one, other) { one.source() == other.source() }
}

fn flows_on(book: Book, stream: River) -> Bool {
  next = stream.first + stream.gaps.size
  next < book.lines.size
    and book.continues_column(next)
    and gaps_of(book.lines[next]).any(gap => flows_into(book, stream.mouth(), gap))
}
