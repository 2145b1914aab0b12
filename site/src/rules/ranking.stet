// Ranks paragraphs by how much they'd gain from being reset.
import ./book { Book }
import ./findings { Fault, Finding, Standards, inspect }

pub data Entry { key paragraph: Int, findings: List<Finding>, points: Int }

// A fault that only just breaks a standard gets 10 to 20 points, and a worse one gets more.
pub fn points_for(finding: Finding, standards: Standards) -> Int {
  claim are_points_in_help(result, finding.fault, standards)

  match finding.fault {
    :loose(stretch) => 10 + (stretch - standards.loose_above) / 5
    :hyphens(lines) => 15 + 10 * (lines - standards.stack_lines)
    :river(river) => 15 + 5 * (river.gaps.size - standards.river_lines)
    :widow => 20
    :orphan => 10
  }
}

// This is what the help tells her.
spec fn are_points_in_help(points: Int, fault: Fault, standards: Standards) -> Bool {
  match fault {
    :loose(stretch) => if stretch > standards.loose_above {
      0 <= stretch - (standards.loose_above + 5 * (points - 10)) < 5
    }
    :hyphens(lines) => points - 15 == 10 * (lines - standards.stack_lines)
    :river(river) => points - 15 == 5 * (river.gaps.size - standards.river_lines)
    :widow => points == 20
    :orphan => points == 10
  }
}

// Having one more fault never makes a paragraph look better.
pub proof fn every_fault_counts(book: Book, standards: Standards) {
  claim if inspect(book, standards) returns found {
    every finding in found {
      if points_for(finding, standards) returns points { points >= 10 }
    }
  }
}

// The worst paragraph comes first, and those that tie stay in the order of the book.
pub fn rank(findings: [Finding], standards: Standards) -> List<Entry> {
  // Each paragraph appears only once.
  claim every later in 0..result.size {
    every earlier in 0..later { result[earlier].paragraph != result[later].paragraph }
  }

  // A paragraph is listed just if it has a finding, and then with all that it has.
  claim every finding in findings {
    any entry in result { entry.paragraph == finding.paragraph }
  }

  claim every entry in result {
    not entry.findings.is_empty()
      and entry.findings == findings.filter(finding => finding.paragraph == entry.paragraph)
      and entry.points == entry.findings.sum(finding => points_for(finding, standards))
  }

  claim every i in 1..result.size { result[i - 1].points >= result[i].points }
  claim every later in 0..result.size {
    every earlier in 0..later {
      result[earlier].points > result[later].points
        or result[earlier].paragraph < result[later].paragraph
    }
  }

  var entries = List<Entry>()
  for paragraph, its_own in by_paragraph(findings) {
    points = its_own.sum(finding => points_for(finding, standards))
    entries.push(Entry { paragraph, findings: its_own, points })
  }

  entries.sort_by(entry => (-entry.points, entry.paragraph))
  entries
}

fn by_paragraph(findings: [Finding]) -> Map<Int, List<Finding>> {
  claim every finding in findings { result.has(finding.paragraph) }
  claim every paragraph, group in result {
    not group.is_empty() and group == findings.filter(finding => finding.paragraph == paragraph)
  }

  var groups = Map<Int, List<Finding>>()
  for finding in findings { groups.get_or_insert(finding.paragraph, []).push(finding) }
  groups
}
