// The strip: a bar for the spacing of every line, over a lane for each other kind of fault.
import extra/gestures
import ./shapes { add_rectangle }
import ./wording { place_text }
import ../rules/findings { Kind, kind_of }
import ../state/desk
import ../state/lens
import ../state/window
import ../zoom/graph { Label, Tone, bars_in, chapter_labels, page_labels, tone_of }
import ../zoom/viewport { Viewport }

const lanes: List<Kind> = [:hyphens, :river, :stranded]

// The graph runs from this percentage of a normal space up to `ceiling`.
const floor = 70

// With more lines in view than this, their numbers wouldn't fit over their bars.
const most_numbered_lines = 14.0

// In strip.css, the axis and the padding take up to this many pixels of the window's width.
const beside_track = 112

live ceiling = desk.standards.loose_above + 140
live shown = lens.on_strip
live bars = bars_in(desk.atlas, @shown)

pub view Strip() {
  <section class="strip" aria-label="The strip">
    <Axis/>
    <Track/>
    <Locator/>
  </section>
}

view Track() {
  var pointers = gestures.Pointers.new()

  // How far across the track the pointer is, from 0 to 1.
  var hovered: F64? = none

  fn move(event: PointerEvent) {
    @hovered = if event.touch or @pointers.count() > 0 { none } else { event.x / event.width }
    if @pointers.move(event) is some(motion) { follow(motion, event.width) }
  }

  <div
    class="track"
    on.pointerdown={if event.button == 0 { @pointers.press(event) }}
    on.pointermove={move(event)}
    on.pointerup={if @pointers.lift(event) { lens.look_closer(slot_under(event.x / event.width)) }}
    on.pointercancel={@pointers.cancel(event)}
    on.pointerleave={@hovered = none}
    on.wheel.prevent={follow(
      gestures.wheel(event, always_zooms: event.dy.abs() >= event.dx.abs()),
      event.width,
    )}
  >
    <Labels
      labels={chapter_labels(desk.atlas, @shown, window.size.0 - beside_track)}
      class="chapters"
    />
    <Graph/>
    if @shown.span <= most_numbered_lines { <Labels labels={line_labels()} class="numbers"/> }
    for kind in lanes { <Lane kind={kind}/> }
    <Labels labels={page_labels(desk.atlas, @shown)} class="folios"/>
    if @hovered is some(share) { <Readout share={share}/> }
  </div>
}

fn follow(motion: gestures.Motion, width: F64) {
  moved = @shown.moved(desk.atlas, -motion.dx / width)
  lens.jump_to(moved.zoomed(desk.atlas, motion.scale, motion.x / width))
}

// Pointing at a bar that stands for many lines means the loosest of them, which gave it its height.
fn slot_under(share: F64) -> Int {
  slot = @shown.slot_at(share)
  bar = @bars.first_where(bar => bar.slot <= slot < bar.slot + bar.width)
  desk.atlas.slots[bar?.at else desk.atlas.line_nearest(slot)]
}

view Readout(share: F64) {
  at = desk.atlas.line_from(slot_under(share))

  <div class="readout" class.flipped={share > 0.6} style.left="{share * 100.0}%">
    <p>
      <b>{place_text(desk.page_names, desk.book.lines[at].place)}</b>
      if desk.atlas.stretches[at] is some(stretch) {
        " · spaces at {stretch}%"
      } else {
        " · not justified"
      }
      <q>{desk.book.lines[at].text()}</q>
    </p>
  </div>
}

// A scroll bar, which shows how much of the book the strip has in view.
view Locator() {
  var is_held = false
  live total = F64(desk.atlas.slot_count())

  fn center_on(event: PointerEvent) {
    start = event.x / event.width * @total - lens.viewport.span / 2.0
    lens.jump_to(Viewport { start, span: lens.viewport.span }.inside(desk.atlas))
  }

  <div
    class="locator"
    on.pointerdown={
      @is_held = true
      center_on(event)
    }
    on.pointermove={if @is_held { center_on(event) }}
    on.pointerup={@is_held = false}
    on.pointercancel={@is_held = false}
  >
    <span
      style.left="{@shown.start * 100.0 / @total}%"
      style.width="{@shown.span * 100.0 / @total}%"
    ></span>
  </div>
}

view Axis() {
  <div class="axis">
    <span class="caption">"Word space"</span>
    <div class="scale">
      <span class="limit" style.top="{percent_down(desk.standards.loose_above)}%">
        "loose {desk.standards.loose_above}%"
      </span>
      <span style.top="{percent_down(100)}%">"normal 100%"</span>
    </div>
    for kind in lanes { <span>{kind.label}</span> }
  </div>
}

view Graph() {
  <svg
    class="graph"
    viewBox="0 0 100 100"
    preserveAspectRatio="none"
    role="img"
    aria-label="How stretched each line's spaces are"
  >
    for tone in Tone.all { <path class="bars {tone.name}" d={bar_path(tone)}/> }
    if @bars.first() is some(bar) and bar.width > 1 {
      // Where bars stand for many lines, most are tall, so only what's over the limit is left
      // bright.
      <rect class="veil" y={percent_down(desk.standards.loose_above)} width="100" height="100"/>
    }
    <path class="rule" d="M0 {percent_down(100)}H100"/>
    <path class="rule limit" d="M0 {percent_down(desk.standards.loose_above)}H100"/>
  </svg>
}

view Lane(kind: Kind) {
  <svg class="lane {kind.name}" viewBox="0 0 100 10" preserveAspectRatio="none" aria-hidden="true">
    <path d={lane_path(kind)}/>
  </svg>
}

view Labels(labels: [Label], ...div) {
  <div ...>
    for label in labels {
      <span
        class.slim={label.width < 15.0 and not label.is_number}
        style.left="{label.left}%"
        style.width="{label.width}%"
      >
        {label.text}
      </span>
    }
  </div>
}

fn line_labels() -> List<Label> {
  (start, end) = @shown.slots()
  first = desk.atlas.line_from(start)
  desk.atlas.slots[first..desk.atlas.line_from(end)].map(slot => Label {
    slot,
    text: "line {desk.book.lines[desk.atlas.line_from(slot)].place.line}",
    left: @shown.percent_at(slot),
    width: 100.0 / @shown.span,
  })
}

fn percent_down(stretch: Int) -> F64 {
  F64(@ceiling - stretch.clamp(floor, @ceiling)) * 100.0 / F64(@ceiling - floor)
}

// A bar rises from the normal space to its loosest line, and hangs down to its tightest.
fn bar_path(tone: Tone) -> Text {
  normal = percent_down(100)
  var path = ""
  for bar in @bars {
    (left, width) = extent(bar.slot, bar.width)
    if tone == :tight and bar.tightest < 100 {
      add_rectangle(edit path, left, normal, width, percent_down(bar.tightest) - normal)
    } else if bar.loosest >= 100 and tone == tone_of(bar.loosest, desk.standards) {
      top = min(percent_down(bar.loosest), normal - 1.0)
      add_rectangle(edit path, left, top, width, normal - top)
    }
  }

  path
}

fn lane_path(kind: Kind) -> Text {
  (start, end) = @shown.slots()
  var path = ""
  for finding in desk.findings {
    slot = desk.atlas.slots[finding.at]
    if kind_of(finding.fault) == kind and start < slot + finding.line_count() and slot < end {
      (left, width) = extent(slot, finding.line_count())
      add_rectangle(edit path, left, 2.0, max(width, 0.16), 6.0)
    }
  }

  path
}

// Where some slots begin and how wide they're drawn, which leaves a sliver between neighbors.
fn extent(slot: Int, count: Int) -> (F64, F64) {
  slot_width = 100.0 / @shown.span
  (@shown.percent_at(slot) + 0.08 * slot_width, (F64(count) - 0.16) * slot_width)
}
