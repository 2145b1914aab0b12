// The controls for moving about the book.
import icons { Icon }
import widgets/toasts
import ./wording { pages_text }
import ../state/desk
import ../state/lens

pub view Toolbar() {
  <nav class="toolbar" aria-label="Move about the book">
    <div class="segmented" role="group" aria-label="Zoom level">
      for level in lens.levels {
        <button aria-pressed={level == lens.level} on.click={lens.set_level(level)}>
          {level.label}
        </button>
      }
    </div>
    <div class="pager">
      <button
        class="ghost icon"
        aria-label="Back"
        disabled={not lens.can_step(-1)}
        on.click={lens.step(-1)}
      >
        <Icon name={icons.chevron_left}/>
      </button>
      <output>{pages_in_view()}</output>
      <button
        class="ghost icon"
        aria-label="Forward"
        disabled={not lens.can_step(1)}
        on.click={lens.step(1)}
      >
        <Icon name={icons.chevron_right}/>
      </button>
    </div>
    <PageFinder/>
  </nav>
}

view PageFinder() {
  var typed = ""

  fn go() {
    if @typed.is_blank() { return }
    page = @typed.trim().to_int()
    at = desk.book.lines.find_where(line => line.place.page == page)
      else return toasts.show("These proofs have no lines on page {@typed.trim()}.", kind: :warning)

    lens.show(:pages, desk.atlas.slots[at])
    @typed = ""
  }

  <form on.submit={go()}>
    <input
      aria-label="Go to page"
      placeholder="Go to page"
      inputmode="numeric"
      value={edit @typed}
    />
  </form>
}

fn pages_in_view() -> Text {
  (first, end) = lens.lines_in_view
  if first == end { return "No lines here" }
  pages_text(
    desk.page_names,
    desk.book.lines[first].place.page,
    desk.book.lines[end - 1].place.page,
  )
}
