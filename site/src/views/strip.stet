// The strip: a bar for the spacing of every line, over a lane for each other kind of fault.
import ./shapes { add_rectangle }
import ../rules/findings { Kind, kind_of }
import ../state/desk
import ../zoom/graph { Bar, Label, Tone, bars_in, chapter_labels, page_labels, tone_of }
import ../zoom/viewport { Viewport, whole_book }

const lanes: List<Kind> = [:hyphens, :river, :stranded]

// The graph runs from this percentage of a normal space up to `ceiling`.
const floor = 70

live ceiling = desk.standards.loose_above + 140
live shown = whole_book(desk.atlas)
live bars = bars_in(desk.atlas, @shown)

pub view Strip() {
  <section class="strip" aria-label="The strip">
    <Axis/>
    <div class="track">
      <Labels labels={chapter_labels(desk.atlas, @shown)} class="chapters"/>
      <Graph/>
      for kind in lanes { <Lane kind={kind}/> }
      <Labels labels={page_labels(desk.atlas, @shown)} class="folios"/>
    </div>
  </section>
}

view Axis() {
  <div class="axis">
    <span class="caption">"Word space"</span>
    <div class="scale">
      <span class="limit" style.top="{percent_down(desk.standards.loose_above)}%">
        "loose {desk.standards.loose_above}%"
      </span>
      <span style.top="{percent_down(100)}%">"normal 100%"</span>
    </div>
    for kind in lanes { <span>{kind.label}</span> }
  </div>
}

view Graph() {
  <svg
    class="graph"
    viewBox="0 0 100 100"
    preserveAspectRatio="none"
    role="img"
    aria-label="How stretched each line's spaces are"
  >
    for tone in Tone.all { <path class="bars {tone.name}" d={bar_path(tone)}/> }
    <path class="rule" d="M0 {percent_down(100)}H100"/>
    <path class="rule limit" d="M0 {percent_down(desk.standards.loose_above)}H100"/>
  </svg>
}

view Lane(kind: Kind) {
  <svg class="lane {kind.name}" viewBox="0 0 100 10" preserveAspectRatio="none" aria-hidden="true">
    <path d={lane_path(kind)}/>
  </svg>
}

view Labels(labels: [Label], ...div) {
  <div ...>
    for label in labels {
      <span style.left="{label.left}%" style.width="{label.width}%">{label.text}</span>
    }
  </div>
}

fn percent_down(stretch: Int) -> F64 {
  F64(@ceiling - stretch.clamp(floor, @ceiling)) * 100.0 / F64(@ceiling - floor)
}

// A bar rises from the normal space to its loosest line, and hangs down to its tightest.
fn bar_path(tone: Tone) -> Text {
  normal = percent_down(100)
  var path = ""
  for bar in @bars {
    (left, width) = extent(bar.slot, bar.width)
    if tone == :tight and bar.tightest < 100 {
      add_rectangle(edit path, left, normal, width, percent_down(bar.tightest) - normal)
    } else if bar.loosest >= 100 and tone == tone_of(bar.loosest, desk.standards) {
      top = min(percent_down(bar.loosest), normal - 1.0)
      add_rectangle(edit path, left, top, width, normal - top)
    }
  }

  path
}

fn lane_path(kind: Kind) -> Text {
  (start, end) = @shown.slots()
  var path = ""
  for finding in desk.findings {
    slot = desk.atlas.slots[finding.at]
    if kind_of(finding.fault) == kind and start < slot + finding.line_count() and slot < end {
      (left, width) = extent(slot, finding.line_count())
      add_rectangle(edit path, left, 2.0, max(width, 0.16), 6.0)
    }
  }

  path
}

// Where some slots begin and how wide they're drawn, which leaves a sliver between neighbors.
fn extent(slot: Int, count: Int) -> (F64, F64) {
  slot_width = 100.0 / @shown.span
  (@shown.percent_at(slot) + 0.08 * slot_width, (F64(count) - 0.16) * slot_width)
}
