// The part of the strip that's in view, and how closely that has the book shown.
import ./atlas { Atlas }

// Both are in slots.
pub data Viewport { start: F64, span: F64 }

pub table Level | label: Str {
  book          | "Book"
  chapter       | "Chapter"
  pages         | "Pages"
  gaps          | "Word gaps"
}

pub const narrowest = 5.0

// With this many lines or fewer, there's room to show every gap.
const widest_close_up = 14.0

const usual_close_up = 9

pub fn whole_book(atlas: Atlas) -> Viewport {
  Viewport { start: 0.0, span: F64(atlas.slot_count()) }
}

pub fn on_spread(atlas: Atlas, index: Int) -> Viewport {
  between(index * atlas.spread_slots(), (index + 1) * atlas.spread_slots()).inside(atlas)
}

// The viewport that shows this slot at this level.
pub fn at_level(atlas: Atlas, level: Level, slot: Int) -> Viewport {
  match level {
    :book => whole_book(atlas)
    :chapter => on_chapter(atlas, slot)
    :pages => on_spread(atlas, atlas.spread_at(atlas.slots[atlas.line_nearest(slot)]))
    :gaps => {
      start = atlas.slots[atlas.line_nearest(slot)] - usual_close_up / 2
      between(start, start + usual_close_up).inside(atlas)
    }
  }
}

// A book that has no chapters is shown a dozen spreads at a time.
fn on_chapter(atlas: Atlas, slot: Int) -> Viewport {
  reach = 6 * atlas.spread_slots()
  (start, end) = if atlas.chapters.size > 1 {
    atlas.chapter_around(slot)
  } else {
    (slot - reach, slot + reach)
  }

  between(start, max(end, start + 2 * atlas.spread_slots())).inside(atlas)
}

fn between(start: Int, end: Int) -> Viewport {
  Viewport { start: F64(start), span: F64(end - start) }
}

pub fn Viewport.level(self, atlas: Atlas) -> Level {
  if @span <= widest_close_up { return :gaps }
  if @span <= 1.5 * F64(atlas.spread_slots()) { return :pages }
  if @span < F64(atlas.slot_count()) { :chapter } else { :book }
}

// The nearest viewport that's within the book.
pub fn Viewport.inside(self, atlas: Atlas) -> Viewport {
  total = F64(atlas.slot_count())
  span = @span.clamp(narrowest, total)
  Viewport { start: @start.clamp(0.0, total - span), span }
}

// Zooms in by `scale`, and keeps in place what's at `share` of the way across.
pub fn Viewport.zoomed(self, atlas: Atlas, scale: F64, share: F64) -> Viewport {
  span = (@span / scale).clamp(narrowest, F64(atlas.slot_count()))
  Viewport { start: @start + (@span - span) * share, span }.inside(atlas)
}

// Moves on through the book by `share` of the viewport's width.
pub fn Viewport.moved(self, atlas: Atlas, share: F64) -> Viewport {
  Viewport { start: @start + @span * share, span: @span }.inside(atlas)
}

// Part of the way to `goal`. The span changes by ratio, so a long zoom has an even pace.
pub fn Viewport.toward(self, goal: Viewport, progress: F64) -> Viewport {
  span = @span * (goal.span / @span).pow(progress)
  share = if (goal.span - @span).abs() < 1.0 {
    progress
  } else {
    (span - @span) / (goal.span - @span)
  }

  Viewport { start: @start + (goal.start - @start) * share, span }
}

pub fn Viewport.slot_at(self, share: F64) -> Int { whole((@start + @span * share).floor()) }

pub fn Viewport.middle(self) -> Int { @slot_at(0.5) }

// The slots that are in view, wholly or in part, up to the second.
pub fn Viewport.slots(self) -> (Int, Int) { (@slot_at(0.0), whole((@start + @span).ceil())) }

// How far across the viewport a slot begins, as a percentage.
pub fn Viewport.percent_at(self, slot: Int) -> F64 { (F64(slot) - @start) * 100.0 / @span }

fn whole(slot: F64) -> Int { slot.to_int_clamped(0, 1 << 48) }
