// What to color in a line, to show the findings that touch it.
import ./book { Book }
import ./findings { Finding, Kind, kind_of }
import ./spacing { gaps_of }

pub data Highlight { kind: Kind, left: Int, right: Int }

// A hyphen is colored with a letter or so to its left.
const hyphen_highlight_width = 800

pub fn findings_between(findings: [Finding], first: Int, end: Int) -> List<Finding> {
  findings.filter(finding => finding.at < end and first < finding.at + finding.line_count())
}

pub fn highlights_on(book: Book, findings: [Finding], at: Int) -> List<Highlight> {
  findings_between(findings, at, at + 1).flat_map(finding => highlights_for(book, finding, at))
}

fn highlights_for(book: Book, finding: Finding, at: Int) -> List<Highlight> {
  line = book.lines[at]
  kind = kind_of(finding.fault)
  match finding.fault {
    :loose(_) => gaps_of(line).map(gap => Highlight { kind, left: gap.left, right: gap.right })
    :river(river) => {
      gap = river.gaps[at - river.first]
      [Highlight { kind, left: gap.left, right: gap.right }]
    }
    :hyphens(_) => [
      Highlight { kind, left: line.right() - hyphen_highlight_width, right: line.right() },
    ]
    :widow | :orphan => [Highlight { kind, left: line.words[0].left, right: line.right() }]
  }
}
