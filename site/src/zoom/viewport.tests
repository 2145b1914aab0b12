import ../setting/typesetter { Design, typeset }

// It has 60 pages of 20 lines, in 31 spreads.
fn sixty_pages() -> Atlas {
  Atlas(typeset("Yes.\n".repeat(1200), Design { lines_per_page: 20 }))
}

test "each level's viewport is at that level, and has the slot in it" {
  (atlas, level, slot) = (sixty_pages(), each(Level.all), each(20, 333, 1219))
  viewport = at_level(atlas, level, slot)
  (start, end) = viewport.slots()
  expect viewport.level(atlas) == level and start <= slot < end
}

test "zooming keeps what's under the pointer in its place" {
  expect Viewport { start: 100.0, span: 400.0 }.zoomed(sixty_pages(), 4.0, 0.25)
    == Viewport { start: 175.0, span: 100.0 }
}

test "no zoom or drag leaves the book" {
  atlas = sixty_pages()
  viewport = whole_book(atlas)
    .zoomed(atlas, each(0.0, 0.5, 3.0, 1e9), each(-1.0, 0.0, 1.0, 2.0))
    .moved(atlas, each(-1e6, 0.0, 1e6))
  expect viewport.start >= 0.0 and viewport.span >= 5.0 and viewport.start + viewport.span <= 1240.0
}

test "halfway through a zoom, the span has changed by half the ratio" {
  halfway =
    Viewport { start: 0.0, span: 1600.0 }.toward(Viewport { start: 300.0, span: 100.0 }, 0.5)
  expect halfway == Viewport { start: 240.0, span: 400.0 }
}
