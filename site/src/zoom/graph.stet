// What the strip shows of the lines that are in view. Across the strip, everything is a percentage
// of its width.
import ./atlas { Atlas }
import ./viewport { Viewport }
import ../rules/findings { Standards }
import ../rules/numbering { Start }
import ../setting/metrics { width_of }

pub type Tone = tight | even | slack | loose

pub fn tone_of(stretch: Int, standards: Standards) -> Tone {
  if standards.is_loose(stretch) { return :loose }
  if stretch > (100 + standards.loose_above) / 2 { return :slack }
  if stretch < 90 { :tight } else { :even }
}

// A bar stands for `width` slots, and reaches as far as any line in them does, so that zooming out
// never hides a loose one. `at` is its loosest line.
pub data Bar { key slot: Int, width: Int, at: Int, loosest: Int, tightest: Int }

// It `is_number` if it has been shortened to its chapter's.
pub data Label { key slot: Int, text: Text, left: F64, width: F64, is_number: Bool = false }

const most_bars = 1000.0
const most_page_labels = 10

// These are in pixels, and go with strip.css. The em allows for a font that's wider than Times.
const label_em = 14.7
const label_indent = 6.0

pub fn bars_in(atlas: Atlas, viewport: Viewport) -> List<Bar> {
  // The width is a power of two, so the bars hold still while the strip is dragged or zoomed.
  var width = 1
  while viewport.span / F64(width) > most_bars { width *= 2 }

  (start, end) = viewport.slots()
  var bars = List<Bar>()
  for at in atlas.line_from(start - start % width)..atlas.line_from(end.ceil_div(width) * width) {
    stretch = atlas.stretches[at] else continue
    slot = atlas.slots[at] - atlas.slots[at] % width
    if bars.last()?.slot != slot {
      bars.push(Bar { slot, width, at, loosest: stretch, tightest: stretch })
    }

    edit bar = bars[bars.size - 1]
    if stretch > bar.loosest { (bar.at, bar.loosest) = (at, stretch) }
    bar.tightest = min(bar.tightest, stretch)
  }

  bars
}

// `pixels` is the strip's width.
pub fn chapter_labels(atlas: Atlas, viewport: Viewport, pixels: Int) -> List<Label> {
  var labels = List<Label>()
  for i, chapter in atlas.chapters {
    end = atlas.chapters.get(i + 1)?.slot else atlas.slot_count()
    label = label_over(viewport, chapter.slot, end, chapter.title)
    if label.width > 0.5 {
      labels.push(fitted(label, label.width * F64(pixels) / 100.0))
    }
  }

  labels
}

// Where "Chapter 12" doesn't fit, it says "12". A number that was cut might read as another.
fn fitted(take label: Label, pixels: F64) -> Label {
  words = label.text.replace("—", " ").words().list().map(word => "{word}")
  ["Chapter" | "CHAPTER", second, ..] = words else return label
  if fits("{words[0]} {second}{if words.size > 2 { "…" } else { "" }}", pixels) { return label }
  number = [".", ":", ","].filter_map(mark => second.strip_suffix(mark)).first() else second
  Label { ..label, text: if fits(number, pixels) { number } else { "" }, is_number: true }
}

fn fits(text: Str, pixels: F64) -> Bool {
  label_indent + F64(width_of(text)) * label_em / 1000.0 <= pixels
}

// Numbers every page, or every second, fifth, tenth and so on if there are too many.
pub fn page_labels(atlas: Atlas, viewport: Viewport) -> List<Label> {
  (start, end) = viewport.slots()
  (first, last) = (start / atlas.page_slots, (end - 1) / atlas.page_slots)
  step = round_step((last - first + 1).ceil_div(most_page_labels))
  var labels = List<Label>(), counted_from: Start? = none
  for slot in first * atlas.page_slots..end by atlas.page_slots {
    page = atlas.page_at(slot) else continue
    folio = atlas.numbering.folio_of(page)
    if folio.number % step != 0 { continue }
    label = label_over(viewport, slot, slot + step * atlas.page_slots, "p. {folio.text()}")

    // Where the counting starts afresh, two round numbers can be less than a step apart.
    if atlas.numbering.start_for(page) != counted_from and edit labels.last() is some(previous) {
      previous.width = min(previous.width, label.left - previous.left)
    }

    counted_from = atlas.numbering.start_for(page)
    labels.push(label)
  }

  // A label that's squeezed against an edge would be cut off, and might read as another number.
  labels.filter(label => label.width > 4.0)
}

fn round_step(least: Int) -> Int {
  [1, 2, 5].first_where(step => step >= least) else (10 * round_step(least.ceil_div(10)))
}

fn label_over(viewport: Viewport, start: Int, end: Int, take text: Text) -> Label {
  left = max(viewport.percent_at(start), 0.0)
  Label { slot: start, text, left, width: min(viewport.percent_at(end), 100.0) - left }
}
