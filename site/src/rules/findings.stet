// Reads a whole book against the house's standards, and says where each fault is.
import json { Json }
import ./book { Book, Place }
import ./line_ends { ends_in_hyphen, is_orphan, is_whole_stack, is_widow, stack_from }
import ./rivers { River, find_rivers, is_plain_to_see, is_true_river, share_a_gap, spans }
import ./spacing { is_true_stretch, stretch_of }

pub type LooseLimit = Int where 120 <= it <= 400
pub type StackLimit = Int where 2 <= it <= 6
pub type RiverLimit = Int where 3 <= it <= 8

pub data Standards {
  // A line is loose if its spaces are over this percentage of the normal one.
  loose_above: LooseLimit = 200,
  // These are the fewest lines that make a stack of hyphens, and a river.
  stack_lines: StackLimit = 3,
  river_lines: RiverLimit = 5,
}

Standards is Json

pub fn Standards.is_loose(self, stretch: Int) -> Bool { stretch > @loose_above }

pub type Fault = loose(stretch: Int) | hyphens(lines: Int) | river(River) | widow | orphan

// The checker thinks of widows and orphans as one kind of fault.
pub table Kind | label: Str {
  loose        | "Loose lines"
  hyphens      | "Hyphen stacks"
  river        | "Rivers"
  stranded     | "Stranded lines"
}

pub Kind is Json

pub table kind_of(fault: Fault) -> Kind {
  :loose(_)         => :loose
  :hyphens(_)       => :hyphens
  :river(_)         => :river
  :widow or :orphan => :stranded
}

// How bad a fault is, in the unit of its kind's standard. No fault has a degree of 0.
pub fn degree_of(fault: Fault) -> Int {
  match fault {
    :loose(stretch) => stretch
    :hyphens(lines) => lines
    :river(river) => river.gaps.size
    :widow | :orphan => 1
  }
}

// Whether a fault of this kind and degree breaks them.
pub fn Standards.forbids(self, kind: Kind, degree: Int) -> Bool {
  match kind {
    :loose => @is_loose(degree)
    :hyphens => degree >= @stack_lines
    :river => degree >= @river_lines
    :stranded => degree > 0
  }
}

// `at` is the index in the book of the fault's first line, and `place` is where that's printed.
pub data Finding { fault: Fault, at: Int, place: Place, paragraph: Int }

pub fn Finding.line_count(self) -> Int {
  match @fault {
    :hyphens(lines) => lines
    :river(river) => river.gaps.size
    else => 1
  }
}

// The findings come in the order of the book.
pub fn inspect(book: Book, standards: Standards) -> List<Finding> {
  claim every finding in result { is_exact(book, finding) and is_fair(book, finding) }
  claim every finding in result {
    spares_contents(book, finding) and spares_pictures(book, finding)
  }

  claim every finding in result { is_real(book, finding, standards) }
  claim every at in 0..book.lines.size { misses_nothing(book, at, standards, result) }
  claim every course: River {
    if is_plain_to_see(book, course) and course.gaps.size >= standards.river_lines {
      any finding in result { finding.fault is :river(river) and spans(river, course) }
    }
  }

  // A fault that was given twice would double its points.
  claim has_no_repeats(result)
  claim every i in 1..result.size { result[i - 1].at <= result[i].at }

  var found = List<Finding>()
  for at in 0..book.lines.size {
    invariant every done in 0..at { misses_nothing(book, done, standards, found) }
    invariant every finding in found {
      finding.at < at and finding.fault is not :river(_) and is_real(book, finding, standards)
    }

    invariant has_no_repeats(found)

    found.append(inspect_line(book, at, standards))
  }

  rivers = find_rivers(book, standards.river_lines)
  for i, river in rivers {
    invariant every done in rivers[..i] { reports(found, done.first, :river(done)) }
    invariant has_no_repeats(found)
    invariant every finding in found {
      if finding.fault is :river(earlier) {
        every later in i..rivers.size { not share_a_gap(earlier, rivers[later]) }
      }
    }

    invariant every at in 0..book.lines.size { misses_nothing(book, at, standards, found) }

    found.push(river_finding(book, river))
  }

  found.sort_by(finding => finding.at)
  found
}

pub fn without_kinds(findings: [Finding], hidden: Set<Kind>) -> List<Finding> {
  claim result == findings.filter(finding => match finding.fault {
    :loose(_) => not hidden.has(:loose)
    :hyphens(_) => not hidden.has(:hyphens)
    :river(_) => not hidden.has(:river)
    :widow | :orphan => not hidden.has(:stranded)
  })

  findings.filter(finding => not hidden.has(kind_of(finding.fault)))
}

fn inspect_line(book: Book, at: Int, standards: Standards) -> List<Finding> {
  require 0 <= at < book.lines.size
  claim every finding in result { is_exact(book, finding) and is_fair(book, finding) }
  claim every finding in result {
    spares_contents(book, finding) and spares_pictures(book, finding)
  }

  claim every finding in result { is_real(book, finding, standards) }
  claim misses_nothing(book, at, standards, result)
  claim every finding in result { finding.at == at and finding.fault is not :river(_) }
  claim has_no_repeats(result)

  var found = List<Finding>()
  if stretch_of(book, at) is some(stretch) and standards.is_loose(stretch) {
    found.push(finding_at(book, at, :loose(stretch)))
  }

  stack = stack_from(book, at)
  if stack >= standards.stack_lines { found.push(finding_at(book, at, :hyphens(stack))) }
  if is_widow(book, at) { found.push(finding_at(book, at, :widow)) }
  if is_orphan(book, at) { found.push(finding_at(book, at, :orphan)) }
  found
}

fn river_finding(book: Book, river: River) -> Finding {
  proved require is_true_river(book, river)
  claim is_exact(book, result) and is_fair(book, result)
  claim if river.gaps.size > 1 {
    spares_contents(book, result) and spares_pictures(book, result)
  }

  finding_at(book, river.first, :river(river))
}

fn finding_at(book: Book, at: Int, take fault: Fault) -> Finding {
  Finding { fault, at, place: book.lines[at].place, paragraph: book.lines[at].paragraph }
}

// A finding gives the page and line at which its fault is printed. If it has several lines, they're
// on that page and are numbered on from there.
spec fn is_exact(book: Book, finding: Finding) -> Bool {
  0 <= finding.at
    and finding.line_count() >= 1
    and finding.at + finding.line_count() <= book.lines.size
    and every step in 0..finding.line_count() {
      line = book.lines[finding.at + step]
      line.place.page == finding.place.page
        and line.place.line == finding.place.line + step
        and line.paragraph == finding.paragraph
    }
}

// Nobody is sent to look at a fault that the brief rules out, or at the wrong edge of a page.
// `is_real` overlaps with this, which stays because it has the brief's own rules.
spec fn is_fair(book: Book, finding: Finding) -> Bool {
  line = book.lines[finding.at]
  match finding.fault {
    :loose(_) => line.right() >= book.format.measure
      or any later in book.lines[finding.at + 1..] { later.paragraph == line.paragraph }
    :river(river) => river.first == finding.at and is_true_river(book, river)
    :widow => every earlier in 0..finding.at {
      book.lines[earlier].place.page < line.place.page or book.lines[earlier].is_caption
    }
    :orphan => every later in finding.at + 1..book.lines.size {
      book.lines[later].place.page > line.place.page or book.lines[later].is_caption
    }
    :hyphens(lines) => every at in finding.at..finding.at + lines { ends_in_hyphen(book.lines[at]) }
  }
}

// The fault is there, is as bad as it's said to be, and breaks the house's standard.
spec fn is_real(book: Book, finding: Finding, standards: Standards) -> Bool {
  match finding.fault {
    :loose(stretch) =>
      stretch > standards.loose_above and is_true_stretch(book, book.lines[finding.at], stretch)
    :hyphens(lines) => lines >= standards.stack_lines and is_whole_stack(book, finding.at, lines)
    :river(river) => river.gaps.size >= standards.river_lines and is_plain_to_see(book, river)
    :widow => is_widow(book, finding.at)
    :orphan => is_orphan(book, finding.at)
  }
}

spec fn has_no_repeats(found: [Finding]) -> Bool {
  every later in 0..found.size {
    every earlier in 0..later { not are_same_fault(found[earlier], found[later]) }
  }
}

// Two stacks count as the same if they have any line in common, and two rivers if they have any
// gap.
spec fn are_same_fault(one: Finding, other: Finding) -> Bool {
  match (one.fault, other.fault) {
    (:loose(_), :loose(_)) | (:widow, :widow) | (:orphan, :orphan) => one.at == other.at
    (:hyphens(lines), :hyphens(others)) => one.at < other.at + others and other.at < one.at + lines
    (:river(river), :river(another)) => share_a_gap(river, another)
    else => false
  }
}

// None of a finding's lines is an entry on a contents page.
spec fn spares_contents(book: Book, finding: Finding) -> Bool {
  every at in finding.at..finding.at + finding.line_count() { not book.lines[at].is_contents_entry }
}

// None of a finding's lines is a caption, and no river or stack crosses a picture.
spec fn spares_pictures(book: Book, finding: Finding) -> Bool {
  every at in finding.at..finding.at + finding.line_count() {
    not book.lines[at].is_caption and (at == finding.at or not book.lines[at].is_below_white)
  }
}

// Every loose line, stack of hyphens and stranded line is reported.
spec fn misses_nothing(book: Book, at: Int, standards: Standards, found: [Finding]) -> Bool {
  stack = stack_from(book, at)
  (if stretch_of(book, at) is some(stretch) and stretch > standards.loose_above {
    reports(found, at, :loose(stretch))
  })
    and (if stack >= standards.stack_lines { reports(found, at, :hyphens(stack)) })
    and (if is_widow(book, at) { reports(found, at, :widow) })
    and (if is_orphan(book, at) { reports(found, at, :orphan) })
}

spec fn reports(found: [Finding], at: Int, fault: Fault) -> Bool {
  any finding in found { finding.at == at and finding.fault == fault }
}
