// How places and faults are put into words.
import ../rules/book { Place }
import ../rules/findings { Fault }

pub fn fault_text(fault: Fault) -> Text {
  match fault {
    :loose(stretch) => "Loose, {stretch}%"
    :hyphens(lines) => "{lines} hyphens"
    :river(river) => "River, {river.gaps.size} lines"
    :widow => "Widow"
    :orphan => "Orphan"
  }
}

pub fn place_text(place: Place, line_count: Int = 1) -> Text {
  if line_count == 1 { return "p. {place.page}, line {place.line}" }
  "p. {place.page}, lines {place.line}–{place.line + line_count - 1}"
}

pub fn pages_text(first: Int, last: Int) -> Text {
  if first == last { "Page {first}" } else { "Pages {first}–{last}" }
}

expect place_text(Place { page: 7, line: 3 }, line_count: 4) == "p. 7, lines 3–6"
