import ./typesetter { Design, typeset }
import ../rules/findings { Standards, inspect }

test "the sample is about four hundred pages, and has faults of every kind" {
  book = typeset(manuscript(), Design {})
  expect 390 <= book.lines[book.lines.size - 1].place.page <= 410

  faults = inspect(book, Standards {}).map(finding => finding.fault)
  expect faults.any(fault => fault is :loose(_)) and faults.any(fault => fault is :river(_))
  expect faults.any(fault => fault is :hyphens(_)) and faults.has(:widow) and faults.has(:orphan)
}
