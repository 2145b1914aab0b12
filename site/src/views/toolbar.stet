// The controls for moving about the book.
import icons { Icon }
import widgets/toasts
import ./numbering_dialog { NumberingDialog }
import ./wording { pages_text }
import ../state/desk
import ../state/lens

pub view Toolbar() {
  var shows_numbering = false

  <nav class="toolbar" aria-label="Move about the book">
    <div class="segmented" role="group" aria-label="Zoom level">
      for level in lens.levels {
        <button aria-pressed={level == lens.level} on.click={lens.set_level(level)}>
          {level.label}
        </button>
      }
    </div>
    <div class="pager">
      <button
        class="ghost icon"
        aria-label="Back"
        disabled={not lens.can_step(-1)}
        on.click={lens.step(-1)}
      >
        <Icon name={icons.chevron_left}/>
      </button>
      <output>{pages_in_view()}</output>
      <button
        class="ghost icon"
        aria-label="Forward"
        disabled={not lens.can_step(1)}
        on.click={lens.step(1)}
      >
        <Icon name={icons.chevron_right}/>
      </button>
    </div>
    <div class="finding-pages">
      <PageFinder/>
      <button class="ghost" on.click={@shows_numbering = true}>
        <Icon name={icons.hash}/>"Page numbers"
      </button>
    </div>
  </nav>
  if @shows_numbering { <NumberingDialog on.close={@shows_numbering = false}/> }
}

view PageFinder() {
  var typed = ""

  // The page of the file that it last went to.
  var found: Int? = none

  fn go() {
    if @typed.is_blank() { return }
    number = @typed.trim().to_int().map(it => "{it}") else @typed.trim().lower_ascii()
    pages = desk.page_names.pages_called(number)
    if pages.is_empty() {
      return toasts.show("These proofs have no lines on page {@typed.trim()}.", kind: :warning)
    }

    latest = pages.find_where(it => it == @found and is_open_at(it))
    page = pages[latest.map(it => (it + 1) % pages.size) else 0]
    lens.show(:pages, desk.atlas.slots[desk.book.lines.partition_point(it => it.place.page < page)])
    (@typed, @found) = ("", page)

    // On a phone, the right-hand page is under the left.
    Window.scroll_into_view("page-{page}")
    if pages.size > 1 {
      toasts.show(
        "{pages.size} pages are numbered {number}. This is file page {page}. Enter {number} again for the next."
      )
    }
  }

  <form on.submit={go()}>
    <input
      aria-label="Go to page"
      placeholder="Go to page"
      inputmode={
        if desk.numbering.starts.any(it => it.folio.is_roman) { "text" } else { "numeric" }
      }
      value={edit @typed}
    />
  </form>
}

fn is_open_at(page: Int) -> Bool {
  spread = desk.atlas.spreads[lens.spread_index]
  lens.level == :pages and (spread.left == page or spread.right == page)
}

fn pages_in_view() -> Text {
  (first, end) = lens.lines_in_view
  if first == end { return "No lines here" }
  pages_text(
    desk.page_names,
    desk.book.lines[first].place.page,
    desk.book.lines[end - 1].place.page,
  )
}
