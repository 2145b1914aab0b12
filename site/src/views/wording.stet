// How places, faults and trials are put into words.
import ../rules/book { Place }
import ../rules/findings { Fault }
import ../rules/ledger { Request }
import ../setting/resetting { Setting }

pub fn fault_text(fault: Fault) -> Text {
  match fault {
    :loose(stretch) => "Loose, {stretch}%"
    :hyphens(lines) => "{lines} hyphens"
    :river(river) => "River, {river.gaps.size} lines"
    :widow => "Widow"
    :orphan => "Orphan"
  }
}

pub fn place_text(place: Place, line_count: Int = 1) -> Text {
  if line_count == 1 { return "p. {place.page}, line {place.line}" }
  "p. {place.page}, lines {place.line}–{place.line + line_count - 1}"
}

pub fn pages_text(first: Int, last: Int) -> Text {
  if first == last { "Page {first}" } else { "Pages {first}–{last}" }
}

pub fn request_text(request: Request) -> Str {
  if request.is_repeat { "Asked before" } else { "Asked for" }
}

pub fn advice(printed: Setting, better: Setting) -> Text {
  how = if better.tracking == 0 {
    "Break the lines as shown."
  } else {
    "Track it {if better.tracking < 0 { "in" } else { "out" }} by {better.tracking.abs()}/1000 em, and break the lines as shown."
  }

  saved = printed.excerpt.lines.size - better.excerpt.lines.size
  if saved == 0 {
    return "{how} It has as many lines as before, so nothing after it moves."
  }

  "{how} It's {saved.with_noun("line", "lines")} shorter, so check the page breaks after it."
}

expect place_text(Place { page: 7, line: 3 }, line_count: 4) == "p. 7, lines 3–6"
