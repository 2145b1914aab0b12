// How places, faults and trials are put into words.
import ../rules/book { Place }
import ../rules/findings { Fault }
import ../rules/ledger { Request }
import ../rules/numbering { PageNames }
import ../setting/resetting { Setting }

pub fn fault_text(fault: Fault) -> Text {
  match fault {
    :loose(stretch) => "Loose, {stretch}%"
    :hyphens(lines) => "{lines} hyphens"
    :river(river) => "River, {river.gaps.size} lines"
    :widow => "Widow"
    :orphan => "Orphan"
  }
}

pub fn place_text(names: PageNames, place: Place, line_count: Int = 1) -> Text {
  (printed, aside) = place_in_parts(names, place, line_count: line_count)
  if aside is some(file_page) { "{printed} {file_page}" } else { printed }
}

// The second part tells apart two pages that have the same number.
pub fn place_in_parts(names: PageNames, place: Place, line_count: Int = 1) -> (Text, Text?) {
  name = names.name_of(place.page)
  lines = if line_count == 1 {
    "line {place.line}"
  } else {
    "lines {place.line}–{place.line + line_count - 1}"
  }

  ("p. {name.number}, {lines}", name.file_page.map(page => "(file page {page})"))
}

pub fn pages_text(names: PageNames, first: Int, last: Int) -> Text {
  if first == last { return "Page {names.number_of(first)}" }
  "Pages {names.number_of(first)}–{names.number_of(last)}"
}

pub fn request_text(request: Request) -> Str {
  if request.is_repeat { "Asked before" } else { "Asked for" }
}

pub fn advice(printed: Setting, better: Setting) -> Text {
  how = if better.tracking == 0 {
    "Break the lines as shown."
  } else {
    "Track it {if better.tracking < 0 { "in" } else { "out" }} by {better.tracking.abs()}/1000 em, and break the lines as shown."
  }

  saved = printed.excerpt.lines.size - better.excerpt.lines.size
  if saved == 0 {
    return "{how} It has as many lines as before, so nothing after it moves."
  }

  "{how} It's {saved.with_noun("line", "lines")} shorter, so check the page breaks after it."
}
