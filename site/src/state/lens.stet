// Where in the book the checker is looking, and how closely.
import ./desk
import ../zoom/viewport { Level, Viewport, at_level, narrowest, on_spread, whole_book }

const glide_ms = 400.0

// It's none until she first moves, and means the whole book.
var chosen: Viewport? = none

// The slot that she last asked for, which zooming keeps in view.
var interest: Int? = none

// The strip glides to a new viewport, and this is where it has got to.
var passing: Viewport? = none

pub live viewport = @chosen?.inside(desk.atlas) else whole_book(desk.atlas)
pub live on_strip = @passing else @viewport
pub live level = @viewport.level(desk.atlas)
pub live spread_index = desk.atlas.spread_at(@viewport.middle())
pub live lines_in_view = find_lines_in_view()
pub live can_zoom_in = @viewport.span > narrowest
pub live can_zoom_out = @viewport != whole_book(desk.atlas)

// A book of one spread has no overview, and so no levels above its pages.
pub live levels =
  Level.all.filter(level => at_level(desk.atlas, level, 0).level(desk.atlas) == level)

// The indexes of the lines, up to the second. Facing pages are always shown whole.
fn find_lines_in_view() -> (Int, Int) {
  spread = desk.atlas.spreads[@spread_index]
  if @level == :pages { return (spread.first, spread.end) }
  (start, end) = @viewport.slots()
  (desk.atlas.line_from(start), desk.atlas.line_from(end))
}

pub fn show(level: Level, slot: Int) {
  @interest = slot
  glide_to(at_level(desk.atlas, level, slot))
}

// A click goes from an overview to facing pages, and from those to word gaps.
pub fn look_closer(slot: Int) {
  show(if @level is :book | :chapter { :pages } else { :gaps }, slot)
}

pub fn set_level(level: Level) { show(level, focus()) }

fn focus() -> Int {
  (start, end) = @viewport.slots()
  if @interest is some(slot) and start <= slot < end { slot } else { @viewport.middle() }
}

pub fn zoom(scale: F64) {
  span = @viewport.zoomed(desk.atlas, scale, 0.5).span
  glide_to(Viewport { start: F64(focus()) + 0.5 - span / 2.0, span }.inside(desk.atlas))
}

// `direction` is 1 to go on through the book, and -1 to go back.
pub fn step(direction: Int) { glide_to(stepped(direction)) }

pub fn can_step(direction: Int) -> Bool {
  if @level == :pages {
    return 0 <= @spread_index + direction < desk.atlas.spreads.size
  }

  stepped(direction) != @viewport
}

fn stepped(direction: Int) -> Viewport {
  if @level == :pages { return on_spread(desk.atlas, @spread_index + direction) }
  (start, end) = @viewport.slots()
  if desk.atlas.chapter_around(start) == (start, end) and @level == :chapter {
    next = if direction > 0 { end } else { start - 1 }
    if 0 <= next < desk.atlas.slot_count() { return at_level(desk.atlas, :chapter, next) }
  }

  @viewport.moved(desk.atlas, F64(direction))
}

// For a change that moves the lines along the strip. She goes on looking at the same one.
pub fn keep_place(change: fn()) {
  (before, was_at, (first, end)) = (@viewport, @level, @lines_in_view)
  var at = desk.atlas.line_nearest(focus())
  if first < end { at = at.clamp(first, end - 1) }
  old_slot = desk.atlas.slots[at]
  change()

  slot = desk.atlas.slots[at]
  @interest = slot
  jump_to(match was_at {
    :book | :pages => at_level(desk.atlas, was_at, slot)
    else => Viewport { ..before, start: before.start + F64(slot - old_slot) }
  })
}

// A hand on the strip moves it at once, from wherever it's seen to be.
pub fn jump_to(goal: Viewport) {
  glide.stop()
  (@chosen, @passing) = (goal, none)
}

pub fn reset() {
  glide.stop()
  (@chosen, @interest, @passing) = (none, none, none)
}

fn glide_to(goal: Viewport) {
  from = @on_strip
  jump_to(goal)
  if not Window.matches_media("(prefers-reduced-motion: reduce)") { glide(from) }
}

action glide(from: Viewport) {
  restart if running

  @passing = from
  began = await Window.next_frame()
  loop {
    progress = (await Window.next_frame() - began) / glide_ms
    if progress >= 1.0 { break }
    @passing = from.toward(@viewport, 1.0 - (1.0 - progress).pow(3.0))
  }

  @passing = none
}
