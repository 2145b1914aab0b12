import ./sketches { sketch }

pub fn numbering_of(given: [(Int, Str)]) -> Numbering {
  var numbering = Numbering()
  for (page, number) in given {
    numbering.give(page, read_folio(number) else panic("{number} can be given"))
  }

  numbering
}

test "a number is in digits from 1 to 9999, or in lower-case roman" {
  expect ["1", "9999", "007", "i", "xiv"].map(it => read_folio(it)?.text() else "")
    == ["1", "9999", "7", "i", "xiv"]
  for text in ["", "0", "10000", "-3", "+3", "1.0", "12a", "iiii", "IV", "9".repeat(30)] {
    expect read_folio(text) is none
  }
}

test "pages count on in the same style, whatever order their numbers were given in" {
  numbering = numbering_of([(6, "9999"), (3, "7"), (3, "viii")])
  expect List.filled_by(7, i => numbering.folio_of(i + 1).text())
    == ["1", "2", "viii", "ix", "x", "9999", "10000"]
}

test "pages that have the same number are told apart, unless the other is blank" {
  book = sketch(["a", "=", "=", "b", "=", "c", "=", "d", "=", "e"])
  names = PageNames(book, numbering_of([(4, "1"), (6, "1")]))
  expect [1, 3, 4, 5, 6].map(it => names.name_of(it)).map(it => (it.number, it.file_page else 0))
    == [("1", 1), ("3", 0), ("1", 4), ("2", 0), ("1", 6)]
  expect ["1", "2", "4"].map(it => names.pages_called(it)) == [[4, 6, 1], [5], []]
}

type Few = Int where 1 <= it <= 12
type Step = give(page: Few, number: Few, is_roman: Bool) | remove(Few)

test "the numbers and spreads are those that she'd get by turning the pages" (steps: List<Step>) {
  var numbering = Numbering(), given = Map<Int, Folio>()
  for step in steps {
    match step {
      :give(page, number, is_roman) => {
        numbering.give(page, Folio { number, is_roman })
        given[page] = Folio { number, is_roman }
      }
      :remove(page) => {
        numbering.remove(page)
        _ = given.swap_remove(page)
      }
    }
  }

  var folio = Folio { number: 0 }, spreads = List<(Int?, Int?)>()
  for page in 1..=15 {
    folio = given.get(page) else Folio { ..folio, number: folio.number + 1 }
    expect numbering.folio_of(page) == folio
    if folio.number % 2 == 0 {
      spreads.push((page, none))
    } else if spreads.last() is some((_, none)) {
      spreads[spreads.size - 1].1 = page
    } else {
      spreads.push((none, page))
    }
  }

  for page in 1..=14 {
    expect spreads.filter(it => it.0 == page or it.1 == page) == [numbering.spread_of(page)]
  }
}
