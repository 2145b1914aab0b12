// A few lines, large enough to measure every gap.
import ./printed_line { PrintedLine, baseline }
import ./wording { place_in_parts }
import ../rules/findings { Finding }
import ../rules/highlights { findings_between }
import ../rules/spacing { Gap, gaps_of, is_short_last_line, percent_of_space }
import ../state/desk
import ../state/lens
import ../zoom/graph { tone_of }

const pitch = 2300
const margin = 4000
const padding = 800

// The paper is never shorter than this many lines, so that a few aren't blown up out of proportion.
const fewest_rows = 9

// A place that has more letters than this, as it may in roman, is squeezed into the margin.
const longest_place = 16

pub view CloseUp() {
  (first, end) = lens.lines_in_view
  findings = findings_between(desk.findings, first, end)
  width = desk.book.format.measure + 2 * margin
  height = max(end - first, fewest_rows) * pitch + 2 * padding

  <svg
    id="close-up"
    class="close-up"
    viewBox="0 0 {width} {height}"
    role="img"
    aria-label="Lines with each gap measured"
  >
    <rect class="paper" width={width} height={height}/>
    for at in first..end {
      <g class="row" transform="translate({margin} {padding + (at - first) * pitch})">
        <Row at={at} findings={findings} is_first={at == first}/>
      </g>
    }
    if first == end {
      <text class="blank" x={width / 2} y={height / 2}>"This part of the page is blank."</text>
    }
  </svg>
}

view Row(at: Int, findings: [Finding], is_first: Bool) {
  (line, measure) = (desk.book.lines[at], desk.book.format.measure)
  turns_page = not is_first and desk.book.lines[at - 1].place.page != line.place.page
  (place, aside) = place_in_parts(desk.page_names, line.place)

  if turns_page {
    <path class="page-turn" d="M{-margin} -100h{measure + 2 * margin}"/>
  }
  <text
    class="place"
    x="-700"
    y={baseline(desk.book)}
    textLength={if place.size > longest_place { some(margin - 900) } else { none }}
    lengthAdjust="spacingAndGlyphs"
  >
    {place}
  </text>
  if aside is some(file_page) {
    <text class="place" x="-700" y={baseline(desk.book) + 600}>{file_page}</text>
  }
  <PrintedLine book={desk.book} findings={findings} at={at} pitch={pitch}/>
  if desk.atlas.stretches[at] is some(stretch) {
    for i, gap in gaps_of(line) key i { <Gauge gap={gap}/> }
    <text
      class="average {tone_of(stretch, desk.standards).name}"
      x={measure + 700}
      y={baseline(desk.book)}
    >
      "{stretch}%"
    </text>
  } else if line.is_contents_entry {
    <text class="aside" x={measure + 700} y={baseline(desk.book)}>"contents"</text>
  } else if line.is_caption {
    <text class="aside" x={measure + 700} y={baseline(desk.book)}>"caption"</text>
  } else if is_short_last_line(desk.book, at) and not line.is_heading {
    <text class="aside" x={measure + 700} y={baseline(desk.book)}>"last line"</text>
  }
}

view Gauge(gap: Gap) {
  percent = percent_of_space(desk.book, gap.width())
  top = baseline(desk.book) + 330

  <g class="gauge {tone_of(percent, desk.standards).name}">
    <rect x={gap.left} y={top} width={max(gap.width(), 0)} height="110"/>
    <text x={(gap.left + gap.right) / 2} y={top + 530}>{percent}</text>
  </g>
}
