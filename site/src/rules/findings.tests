import ./sketches { sketch }

fn report(rows: [Str], standards: Standards = Standards {}) -> List<Text> {
  inspect(sketch(rows), standards).map(finding => {
    name = match finding.fault {
      :loose(stretch) => "loose {stretch}"
      :hyphens(lines) => "hyphens {lines}"
      :river(river) => "river {river.gaps.size}"
      :widow => "widow"
      :orphan => "orphan"
    }

    "{finding.place.page}.{finding.place.line} {name}"
  })
}

const faulty: List<Str> = [
  "aaaaaaaaaa", "aa   bbbbb", "a      b", "",
  "aaaaaa bb-", "=",
  "aaaa bbbb-", "aaaa bbbb-", "aaaa bbbb-", "aaaa bbbbb", "aaaa bbbbb", "=",
  "end",
]

test "each fault is given by its page and line, in the order of the book" {
  expect report(faulty)
    == ["1.2 loose 300", "1.4 orphan", "2.1 hyphens 3", "2.1 river 5", "3.1 widow"]
}

test "a house with easier standards finds less" {
  expect report(faulty, standards: Standards { loose_above: 300, stack_lines: 4, river_lines: 6 })
    == ["1.4 orphan", "3.1 widow"]
}

test "a short last line isn't loose, however wide its spaces are" {
  expect report(["aaaa bbbb cccc", "a        b", "", "a           b"]) == []
}

test "a last line that was forced out to the margin can be loose" {
  expect report(["aaaa bbbb", "a       b"]) == ["1.2 loose 700"]
}

test "a line that's exactly at the limit isn't loose" {
  expect report(["aa  bb", "end"]) == []
  expect report(["aa  bb", "end"], standards: Standards { loose_above: 199 }) == ["1.1 loose 200"]
}

expect report([]) == []
