// Every spread that's in view, as small as they have to be to fit.
import ./paper { left_margin, top_margin }
import ./printed_line { DropCapital }
import ./wording { pages_text }
import ../rules/findings { Kind }
import ../rules/highlights { findings_between, highlights_on }
import ../state/desk
import ../state/lens
import ../zoom/atlas { Spread }
import ../zoom/graph { Tone, tone_of }

const gutter = 7000

// With more spreads than this, words are too small to see, and each line is one stroke.
const most_with_words = 24

// A highlight on a tiny page is drawn wider than its gap, or it would vanish.
const narrowest_tiny_highlight = 3000

// `shape` is the width of the room that there is, divided by its height.
pub view ContactSheet(shape: F64) {
  live in_view = spreads_in_view()
  live cell_width = 2 * paper.width + gutter
  live cell_height = paper.height + gutter
  live columns = best_columns(@in_view.size, F64(@cell_width) / F64(@cell_height), shape)
  live rows = @in_view.size.ceil_div(@columns)

  <svg
    class="sheet"
    viewBox="0 0 {@columns * @cell_width - gutter} {@rows * @cell_height - gutter}"
    role="img"
    aria-label="{@in_view.size.with_noun("spread", "spreads")}, with their findings marked"
  >
    for i, spread in @in_view {
      <g transform="translate({i % @columns * @cell_width} {i / @columns * @cell_height})">
        <Thumbnail spread={spread} shows_words={@in_view.size <= most_with_words}/>
      </g>
    }
  </svg>
}

fn spreads_in_view() -> List<Spread> {
  (start, end) = lens.viewport.slots()
  desk.atlas.spreads[desk.atlas.spread_at(start)..desk.atlas.spread_at(end - 1) + 1]
}

// The number of columns that lets the cells be largest.
fn best_columns(count: Int, cell_shape: F64, room_shape: F64) -> Int {
  choices = List.filled_by(count, i => i + 1)
  choices.min_by(columns => {
    height = max(F64(count.ceil_div(columns)), F64(columns) * cell_shape / room_shape)
    (height * 1000.0).to_int_clamped(0, 1 << 48)
  }) else 1
}

view Thumbnail(spread: Spread, shows_words: Bool) {
  (first, last) = (desk.book.lines[spread.first], desk.book.lines[spread.end - 1])

  <g
    class="thumbnail"
    class.tiny={not shows_words}
    role="presentation"
    on.click={lens.show(:pages, desk.atlas.slots[spread.first])}
  >
    <title>{pages_text(desk.page_names, first.place.page, last.place.page)}</title>
    <rect class="paper" width={2 * paper.width} height={paper.height}/>
    <path class="spine" d="M{paper.width} 0v{paper.height}"/>
    for tone in Tone.all {
      <path class="ink {tone.name}" d={ink_path(spread, tone, shows_words)}/>
    }
    for kind in Kind.all {
      <path class="highlight {kind.name}" d={highlights_path(spread, kind, shows_words)}/>
    }
    if shows_words {
      for at in spread.first..spread.end {
        line = desk.book.lines[at]
        if line.capital is none { continue }
        <g transform="translate({margin_of(at)} {top_margin + line.top})">
          <DropCapital book={desk.book} at={at}/>
        </g>
      }
      for side in 0..2 {
        if spread.page_on(side) is some(page) {
          <text x={side * paper.width + paper.center} y="2300">
            {desk.page_names.number_of(page)}
          </text>
        }
      }
    }
  </g>
}

fn ink_path(spread: Spread, tone: Tone, shows_words: Bool) -> Text {
  var path = ""
  for at in spread.first..spread.end {
    if ink_tone(at) != tone { continue }
    line = desk.book.lines[at]
    if shows_words {
      for word in line.words { path.add(stroke(at, word.left, word.right)) }
    } else {
      path.add(stroke(at, line.words[0].left, line.right()))
    }
  }

  path
}

fn ink_tone(at: Int) -> Tone {
  if desk.hidden_kinds.has(:loose) { return :even }
  tone_of(desk.atlas.stretches[at] else 100, desk.standards)
}

// A loose line needs no highlights here, since it has a color of its own.
fn highlights_path(spread: Spread, kind: Kind, shows_words: Bool) -> Text {
  findings = findings_between(desk.findings, spread.first, spread.end)
  var path = ""
  for at in spread.first..spread.end {
    for highlight in highlights_on(desk.book, findings, at) {
      if highlight.kind != kind or kind == :loose { continue }
      spill = if shows_words {
        200
      } else {
        max(narrowest_tiny_highlight - (highlight.right - highlight.left), 0) / 2
      }

      path.add(stroke(at, highlight.left - spill, highlight.right + spill))
    }
  }

  path
}

fn stroke(at: Int, left: Int, right: Int) -> Text {
  line = desk.book.lines[at]
  "M{margin_of(at) + left} {top_margin + line.top + desk.book.format.leading / 2}h{right - left}"
}

// How far across its spread a line's left margin is.
fn margin_of(at: Int) -> Int {
  desk.atlas.side_at(desk.atlas.slots[at]) * paper.width + left_margin
}
