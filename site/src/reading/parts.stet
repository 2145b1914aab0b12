// Several TSVs may be joined into one file, and each of those parts may count its pages from 1.

pub type PageNumber = Int where it >= 1

// Given the pages of each part, says what's to be added to them.
pub fn page_shifts(parts: [List<PageNumber>]) -> List<Int> {
  claim result.size == parts.size
  claim every i in 0..parts.size { is_kept_apart(parts, result, i) }

  var shifts = List<Int>(), taken = Set<Int>(), highest = 0
  for at, pages in parts {
    invariant shifts.size == at and highest >= 0
    invariant every number in taken { 1 <= number <= highest }
    invariant every number: Int { taken.has(number) == is_taken(number, parts, shifts, at) }
    invariant every i in 0..at { is_kept_apart(parts, shifts, i) }

    shift = if pages.any(page => taken.has(page)) { highest } else { 0 }
    numbers = pages.map(page => page + shift)
    taken.extend(numbers)
    highest = max(highest, numbers.max() else 0)
    shifts.push(shift)
  }

  shifts
}

// This part shares no page with an earlier one, and keeps its numbers unless it would have.
spec fn is_kept_apart(parts: [List<PageNumber>], shifts: [Int], at: Int) -> Bool {
  (every page in parts[at] { not is_taken(page + shifts[at], parts, shifts, at) })
    and (shifts[at] == 0) == every page in parts[at] { not is_taken(page, parts, shifts, at) }
}

spec fn is_taken(number: Int, parts: [List<PageNumber>], shifts: [Int], before: Int) -> Bool {
  any i in 0..before {
    any page in parts[i] { page + shifts[i] == number }
  }
}
