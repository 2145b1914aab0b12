// Why `find_rivers` misses no river, and gives no gap twice.
part of rivers

spec fn reaches(book: Book, stream: River, at: Int) -> Bool {
  is_plain_to_see(book, stream) and stream.first + stream.gaps.size - 1 == at
}

// It begins on its last line, or else it goes on from a stream of the line above.
spec fn comes_from(stream: River, above: [River]) -> Bool {
  stream.gaps.size == 1 or any upper in above {
    upper.first == stream.first and stream.gaps == upper.gaps + [stream.mouth()]
  }
}

// A gap is the mouth of only one stream.
spec fn have_own_mouths(streams: [River]) -> Bool {
  every one in streams {
    every other in streams {
      if one.mouth() == other.mouth() { one == other }
    }
  }
}

// A stream that flows on is followed by one that's at least as long.
spec fn carry_on(book: Book, above: [River], streams: [River]) -> Bool {
  every upper in above {
    if flows_on(book, upper) {
      any stream in streams { stream.first <= upper.first }
    }
  }
}

// No course comes to a gap of this line from higher up than that gap's stream does.
spec fn are_longest(book: Book, streams: [River], at: Int) -> Bool {
  every course: River {
    if is_plain_to_see(book, course) and course.first <= at < course.first + course.gaps.size {
      any stream in streams {
        stream.mouth() == course.gaps[at - course.first] and stream.first <= course.first
      }
    }
  }
}

// Each river is under its own source, and ends above the line at `end`.
spec fn are_filed(book: Book, found: Map<(Int, Int), River>, shortest: Int, end: Int) -> Bool {
  every source, river in found {
    river.source() == source
      and is_plain_to_see(book, river)
      and shortest <= river.gaps.size <= end - river.first
  }
}

spec fn is_spanned(found: Map<(Int, Int), River>, course: River) -> Bool {
  any _, river in found { spans(river, course) }
}

// Each river that had been found, or has just ended, is there or has given way to a longer branch.
spec fn keeps_spans(
  book: Book,
  before: Map<(Int, Int), River>,
  found: Map<(Int, Int), River>,
  streams: [River],
  shortest: Int,
) -> Bool {
  (every source, river in before { found.get(source) is some(now) and spans(now, river) })
    and every stream in streams {
      if stream.gaps.size >= shortest and not flows_on(book, stream) {
        found.get(stream.source()) is some(now) and spans(now, stream)
      }
    }
}

// A river that spans this course has been found, or will be when a stream ends.
spec fn is_held(
  book: Book,
  found: Map<(Int, Int), River>,
  streams: [River],
  course: River,
) -> Bool {
  is_spanned(found, course)
    or any stream in streams { stream.first <= course.first and flows_on(book, stream) }
}

spec fn none_is_lost(
  book: Book,
  found: Map<(Int, Int), River>,
  streams: [River],
  shortest: Int,
  end: Int,
) -> Bool {
  every course: River {
    if is_plain_to_see(book, course) and shortest <= course.gaps.size <= end - course.first {
      is_held(book, found, streams, course)
    }
  }
}

proof fn still_none_is_lost(
  book: Book,
  before: Map<(Int, Int), River>,
  found: Map<(Int, Int), River>,
  above: [River],
  streams: [River],
  shortest: Int,
  at: Int,
) {
  require none_is_lost(book, before, above, shortest, at)
  require keeps_spans(book, before, found, streams, shortest)
  require are_longest(book, streams, at)
  require every stream in streams { reaches(book, stream, at) }
  require carry_on(book, above, streams)
  claim none_is_lost(book, found, streams, shortest, at + 1)
}

// Rivers that have a gap in common are branches from one source.
spec fn only_fork(rivers: [River], others: [River]) -> Bool {
  every one in rivers {
    every other in others {
      if share_a_gap(one, other) { one.source() == other.source() }
    }
  }
}

proof fn still_only_fork(above: [River], streams: [River], ended: [River], at: Int) {
  require only_fork(above, above) and only_fork(above, ended)
  require every river in ended { river.first + river.gaps.size <= at }
  require every stream in streams {
    stream.first + stream.gaps.size == at + 1 and comes_from(stream, above)
  }

  require have_own_mouths(streams)
  claim only_fork(streams, streams) and only_fork(streams, ended)
}
