// The checker's marks: what to color in a line, to show the findings that touch it.
import ./book { Book }
import ./findings { Finding, Kind, kind_of }
import ./spacing { gaps_of }

pub data Mark { kind: Kind, left: Int, right: Int }

// A hyphen is marked with a letter or so to its left.
const hyphen_mark_width = 800

pub fn findings_between(findings: [Finding], first: Int, end: Int) -> List<Finding> {
  findings.filter(finding => finding.at < end and first < finding.at + finding.line_count())
}

pub fn marks_on(book: Book, findings: [Finding], at: Int) -> List<Mark> {
  findings_between(findings, at, at + 1).flat_map(finding => marks_for(book, finding, at))
}

fn marks_for(book: Book, finding: Finding, at: Int) -> List<Mark> {
  line = book.lines[at]
  kind = kind_of(finding.fault)
  match finding.fault {
    :loose(_) => gaps_of(line).map(gap => Mark { kind, left: gap.left, right: gap.right })
    :river(river) => {
      gap = river.gaps[at - river.first]
      [Mark { kind, left: gap.left, right: gap.right }]
    }
    :hyphens(_) => [Mark { kind, left: line.right() - hyphen_mark_width, right: line.right() }]
    :widow | :orphan => [Mark { kind, left: line.words[0].left, right: line.right() }]
  }
}
