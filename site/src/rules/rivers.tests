import ./book { Format, Place, Word }
import ./sketches { cell, sketch }

// Each river, as its first line's index and the columns where its gaps begin.
fn courses(rows: [Str], shortest: Int = 3) -> List<(Int, List<Int>)> {
  find_rivers(sketch(rows), shortest)
    .map(river => (river.first, river.gaps.map(gap => gap.left / cell)))
}

test "a river may wander, as long as each gap overlaps the next" {
  expect courses(["aaaaaaaa", "aa  bbbb", "aaa  bbb", "aaaa  bb", "a bbbbbb"]) == [(1, [2, 3, 4])]
}

test "gaps that only touch at a corner aren't a river" {
  expect courses(["aa bbb", "aaa bb", "aaaa b"]) == []
}

test "a river doesn't cross a page, a paragraph or a missing line" {
  expect courses(["a b", "a b", "a b", "a b"]) == [(0, [1, 1, 1, 1])]
  for barrier in ["=", "", "~"] { expect courses(["a b", "a b", barrier, "a b", "a b"]) == [] }
}

test "an indent, or the white after a last line, isn't a gap" {
  expect courses(["   bbbb", "aa bbbb", "aa bbbb", "aa"]) == []
}

test "a river that forks is given once, by its longer branch" {
  expect courses(["aaa bbbb", "a     bb", "aa b ccc", "aaaa bbb"]) == [(0, [3, 1, 4, 4])]
}

test "of two rivers that meet, the longer is given" {
  expect courses(["aaaa bbb", "aa b ccc", "a     bb", "aaa bbbb"]) == [(0, [4, 4, 1, 3])]
}

test "gaps have to share half a space" {
  overlap = each(124, 125)
  var book = Book(Format { measure: 9000, space: 250, leading: 1300 })
  for i, left in [1000, 1400 - overlap] {
    words = [
      Word { text: "a", left: 0, right: left },
      Word { text: "b", left: left + 400, right: 9000 },
    ]
    book.add(Line { place: Place { page: 1, line: i + 1 }, paragraph: 0, words })
  }

  expect find_rivers(book, 2).size == if overlap == 125 { 1 } else { 0 }
}

test "dot leaders, whose gaps fork on every line, don't take forever" {
  rows: List<Text> =
    List.filled_by(60, i => if i % 2 == 0 { ".   ".repeat(20) } else { "  . ".repeat(20) })
  expect courses(rows.map(row => row[..])).all(((first, gaps)) => first == 0 and gaps.size == 60)
}

// The plain way: every chain of overlapping gaps that starts with this one, as its length.
fn longest_from(book: Book, at: Int, gap: Gap) -> Int {
  if at + 1 == book.lines.size { return 1 }
  below =
    gaps_of(book.lines[at + 1]).filter(other => other.left < gap.right and gap.left < other.right)
  1 + (below.map(other => longest_from(book, at + 1, other)).max() else 0)
}

test "the longest river is the longest chain of gaps there is" (ink: [[Bool; 9]; 7]) {
  rows: List<Text> =
    ink.map(row => "a{row.map(is_inked => if is_inked { "a" } else { " " }).join("")}a")
  book = sketch(rows.map(row => row[..]))
  var longest = 0
  for at, line in book.lines {
    for gap in gaps_of(line) { longest = max(longest, longest_from(book, at, gap)) }
  }

  expect (find_rivers(book, 1).map(river => river.gaps.size).max() else 0) == longest
}

// Every gap that's joined to this one by overlaps, up or down, as its line's index and itself.
fn basin_of(book: Book, at: Int, gap: Gap) -> List<(Int, Gap)> {
  var basin: List<(Int, Gap)> = [(at, gap)], done = 0
  while done < basin.size {
    (level, known) = copy basin[done]
    for next in [level - 1, level + 1] {
      for other in gaps_of(book.lines.get(next) else continue) {
        overlaps = other.left < known.right and known.left < other.right
        if overlaps and not basin.has((next, other)) { basin.push((next, other)) }
      }
    }

    done += 1
  }

  basin
}

// The claims would allow one river to stand for another that only runs beside it.
test "rivers that never touch are each given, by their longest course" (
  ink: [[Bool; 12]; 6],
  wall: u8,
) {
  rows: List<Text> = ink.map(row => {
    cells = List.filled_by(12, i => if row[i] or i == wall % 12 { "a" } else { " " })
    "a{cells.join("")}a"
  })

  book = sketch(rows.map(row => row[..]))
  rivers = find_rivers(book, 3)
  for at, line in book.lines {
    for gap in gaps_of(line) {
      basin = basin_of(book, at, gap)
      longest = basin.map(((level, other)) => longest_from(book, level, other)).max() else 0
      given = rivers.filter(river => basin.has((river.first, river.gaps[0])))
      expect given.map(river => river.gaps.size).max()
        == if longest >= 3 { some(longest) } else { none }
    }
  }
}
