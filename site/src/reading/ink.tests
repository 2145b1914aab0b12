import ./printed {
  Ink, Printed, blank, capital, expect_read_as_printed, filler, footnote, last_line, loose_line,
  spread,
}
import ./word_table { read_table }

// Each word is given with its height, and they all have their tops at 100.
fn evened(words: [(Str, Int)]) -> List<Text> {
  rows = words.map(((text, height)) => "1\t0\t100\t20\t{height}\t{text}")
  boxes = read_table("page\tleft\ttop\twidth\theight\ttext\n{rows.join("\n")}").boxes
  with_heights_of_type(boxes).map(box => {
    :box(top, height) = box.depth else panic("the file has no line numbers")
    "{top.to_fixed(1)} {height.to_fixed(1)}"
  })
}

test "words of one size get one height, whatever their letters, and are placed by their baselines" {
  // Those of "on" and "you" are at 145, and the others' at 168.
  expect evened([("on", 45), ("the", 68), ("you", 67), ("by", 90), ("Anne,", 90)])
    == ["61.0 100.0", "84.0 100.0", "61.0 100.0", "84.0 100.0", "84.0 100.0"]
  expect evened([("the", 68), ("by", 90)]) == ["84.0 100.0", "84.0 100.0"]
}

test "a file that gives the size of its type is left alone, though it has notes and a capital" {
  expect evened([("on", 10), ("the", 10), ("as", 7), ("T", 36)])
    == ["100.0 10.0", "100.0 10.0", "100.0 7.0", "100.0 36.0"]
}

// These are all as wide as each other. A word's top and its height are in ems.
table Spelling | top: F64 | height: F64 {
  noon         | 0.35     | 0.45
  bond         | 0.12     | 0.68
  pond         | 0.12     | 0.9
}

test "a scan's drop capital and footnotes are found, whichever letters their lines have" (
  spellings: [Spelling; 7],
  is_deep: Bool,
  is_numbered: Bool,
) {
  depth = if is_deep { 4 } else { 2 }
  page = List.filled(depth, spread(9, 25.0, 225.0)) + [loose_line, last_line] + filler + footnote
  var scanned = List<Printed>(), count = 0
  for line in page {
    var words = List<Ink>()
    for word in line.words {
      spelling = (spellings[..] + [Spelling.noon, :bond])[count % 9]
      words.push(Ink {
        ..word,
        text: spelling.name,
        drop: spelling.top * word.height,
        height: spelling.height * word.height,
      })

      count += 1
    }

    scanned.push(Printed { ..line, words })
  }

  scanned[0] = scanned[0].opening().plus(Ink { ..capital(13.0 * F64(depth) - 6.2), drop: 1.2 })
  expect_read_as_printed([scanned], is_numbered: is_numbered)
}

fn spelled(line: Printed, spelling: Spelling) -> Printed {
  Printed {
    ..line,
    words: line.words.map(word => Ink {
      ..word,
      text: spelling.name,
      drop: spelling.top * word.height,
      height: spelling.height * word.height,
    }),
  }
}

test "in a scan that numbers its lines, a last line of short letters isn't a footnote" {
  text = filler.map(line => spelled(line, :bond))
  expect_read_as_printed([text + [blank, spelled(last_line.opening(), :noon)]], is_numbered: true)
}
