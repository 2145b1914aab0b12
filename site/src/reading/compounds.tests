import unicode
import ./printed { Printed, blank, capital, csv_of, filler, first_line, last_line, spaced, spread }
import ./proofs { read_proofs }
import ../rules/findings { Standards }
import ../setting/resetting { as_printed, forced_trial }

// A word as it's broken between two lines, and as the author wrote it.
table Broken | head: Str     | tail: Str | whole: Str {
  plain      | "well-"       | "known"   | "well-known"
  early      | "son-"        | "in-law"  | "son-in-law"
  late       | "son-in-"     | "law"     | "son-in-law"
  accented   | "après-"      | "midi"    | "après-midi"
  figures    | "20-"         | "ton"     | "20-ton"
  typeset    | "ill\u{2010}" | "met"     | "ill\u{2010}met"
  syllable   | "har-"        | "bour"    | "harbour"
  inside     | "well-be-"    | "ing"     | "well-being"
}

table Around | before: Str | after: Str {
  bare       | ""          | ""
  quoted     | "“"         | ",”"
  bracketed  | "("         | ")."
  dashed     | "so—"       | "—or"
  typed      | "so--"      | "--or"
  owned      | ""          | "’s"
}

type Elsewhere = nowhere | earlier | later | in_footnote
type Parting = next_line | next_page | picture

fn trial_of(pages: [List<Printed>], paragraph: Int) -> List<Text> {
  printed = as_printed(read_proofs(csv_of(pages)).book, paragraph, Standards {})
  trial = forced_trial(printed) else panic("it fits")
  trial.excerpt.lines.flat_map(line => line.words.map(word => word.text))
}

test "a trial from a file has a broken word's hyphen just if the book prints it so elsewhere" (
  broken: Broken,
  here: Around,
  there: Around,
  is_in_capitals: Bool,
  elsewhere: Elsewhere,
  parting: Parting,
) {
  var above = copy first_line, below = spaced(4, 0.0)
  above.words[8].text = "{here.before}{broken.head}"
  below.words[0].text = "{broken.tail}{here.after}"
  spelled = if is_in_capitals { unicode.upper(broken.whole) } else { "{broken.whole}" }
  var other = spaced(3, 0.0, size: if elsewhere == :in_footnote { 8.0 } else { 10.0 })
  other.words[1].text = "{there.before}{spelled}{there.after}"

  var pages: List<List<Printed>> = [filler + [first_line, spaced(3, 0.0), above]]
  match parting {
    :next_line => pages[0].push(below)
    :next_page => pages.push([below])
    :picture => pages[0] += [blank, spaced(4, 77.5, size: 8.0), blank, below]
  }

  pages[pages.size - 1] += filler
  match elsewhere {
    :nowhere => {}
    :earlier => pages[0][7] = other
    :later => pages.push([first_line, other])
    :in_footnote => pages.push(filler + [blank, other, other])
  }

  closed_up = "{broken.head.strip_suffix("-") else "ill"}{broken.tail}"
  word = if elsewhere == :nowhere { closed_up } else { "{broken.whole}" }
  expect trial_of(pages, 4).filter(it => it != "noon").join("") == "{here.before}{word}{here.after}"
}

// What a trial makes of a word that's broken so, in a book that has this page too.
fn tried(head: Str, tail: Str, page: List<Printed>) -> Text {
  var above = copy first_line, below = spaced(4, 0.0)
  (above.words[8].text, below.words[0].text) = (head, tail)
  trial_of([[above, below] + filler, page], 0).filter(it => it != "noon").join("")
}

test "a compound's hyphen shows in a trial though the file broke it with a soft one" {
  expect tried("well\u{ad}", "known", [first_line, last_line.saying("well-known")]) == "well-known"
}

test "it has to be the same compound, and within a line" {
  expect tried("well-", "known", [first_line, last_line.saying("less-well-known")]) == "wellknown"
  expect tried("well-", "known", [first_line.saying("well-"), last_line.saying("known")])
    == "wellknown"
}

test "it may begin with a drop capital" {
  beside = spread(9, 25.0, 225.0).saying("ell-known")
  expect tried("well-", "known", [beside.plus(capital(23.0, text: "W")), beside, last_line])
    == "well-known"
}
