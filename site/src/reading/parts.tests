import ./printed { filler, tsv_of_page }
import ./proofs { read_proofs }

type Page = Int where 1 <= it <= 6

// A part's pages, and whether each has any words.
type Pages = List<(Page, Bool)> where 1 <= it.size <= 3
type Parts = List<Pages> where 1 <= it.size <= 4

const part_words: List<Text> = ["book", "hook", "pond", "pony"]

// All of a part's words are the same, and differ from those of the others.
fn joined(parts: [Map<Page, Bool>]) -> Text {
  var text = ""
  for i, pages in parts {
    var part = ""
    for page, has_words in pages {
      lines = if has_words { filler.map(line => line.saying(part_words[i])) } else { [] }
      table = tsv_of_page(page, lines)
      part.add(if part.is_empty() { table[..] } else { table.cut('\n').1 else "" })
    }

    text.add(part)
  }

  text
}

test "a joined TSV has every line of each part, in its own order, and no page mixes two" (
  drawn: Parts,
) {
  var parts = drawn.map(pages => Map.of_pairs(pages))
  parts[0][drawn[0][0].0] = true
  lines = read_proofs(joined(parts)).book.lines
  var on_page = Map<Int, List<Text>>()
  for line in lines { on_page.get_or_insert(line.place.page, []).push(line.text()) }

  for i, pages in parts {
    printed = filler.map(line => line.words.map(_ => part_words[i]).join(" "))
    found = on_page.filter((_, texts) => texts == printed).keys()
    given = pages.filter((_, has_words) => has_words).keys().sorted()
    expect found.map(page => page - found[0]) == given.map(page => page - given[0])
  }

  expect on_page.size == parts.sum(pages => pages.count((_, has_words) => has_words))
}

test "a part that repeats a page has the highest so far added to all of its own" {
  expect page_shifts([[1], [1], [1]]) == [0, 1, 2]
  expect page_shifts([[1, 9], [4, 5], [2, 5], [3], [11]]) == [0, 0, 9, 0, 14]
}
