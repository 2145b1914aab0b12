// A paragraph as it's printed, beside a better way to set it, or beside its earlier setting.
import widgets/dialog
import ./printed_line { PrintedLine, baseline }
import ./verdict_badge { VerdictBadge }
import ./wording { advice, fault_text, place_text }
import ../rules/spacing { stretch_of }
import ../setting/resetting { Setting, as_printed, improve }
import ../state/desk
import ../state/revise

const left_margin = 1200
const right_margin = 3200
const padding = 900

// A paragraph can be hundreds of pages long, so it's drawn in blocks, as they come into view.
const block_lines = 150

pub view ResetDialog(paragraph: Int, on.close) {
  live printed = as_printed(desk.book, paragraph, desk.standards)
  live better = improve(@printed, desk.standards, desk.hyphenates)

  <dialog.Dialog class="reset" aria-label="A trial resetting" on.close={on.close()}>
    <h2>"The paragraph at {place_text(desk.page_names, @printed.excerpt.lines[0].place)}"</h2>
    <div class="settings">
      <Proof setting={@printed} title="As printed"/>
      if @better is some(better) {
        <Proof setting={better} title="Reset"/>
      } else {
        <p class="empty">
          "No other line breaks or tracking did better. It may take a change of wording, or a line gained or lost in an earlier paragraph."
        </p>
      }
    </div>
    <footer>
      if @better is some(better) { <p class="advice">{advice(@printed, better)}</p> }
      <button on.click={on.close()}>"Close"</button>
    </footer>
  </dialog.Dialog>
}

pub view EarlierDialog(paragraph: Int, on.close) {
  live now = as_printed(desk.book, paragraph, desk.standards)
  live before = earlier_setting(paragraph)

  <dialog.Dialog class="reset" aria-label="Earlier and revised" on.close={on.close()}>
    <h2 tabindex="-1" autofocus>
      "The paragraph at {place_text(desk.page_names, @now.excerpt.lines[0].place)} "
      if revise.verdict_on(paragraph) is some(verdict) { <VerdictBadge verdict={verdict}/> }
    </h2>
    <div class="settings">
      if @before is some(before) and revise.earlier is some(earlier) {
        place = place_text(earlier.page_names(), before.excerpt.lines[0].place)
        <Proof setting={before} title="Earlier, at {place}"/>
      } else {
        <p class="empty">"This paragraph wasn't found in the earlier proofs."</p>
      }
      <Proof setting={@now} title="Revised"/>
    </div>
    <footer><button on.click={on.close()}>"Close"</button></footer>
  </dialog.Dialog>
}

fn earlier_setting(paragraph: Int) -> Setting? {
  as_printed((try revise.earlier).book, try revise.partner_of(paragraph), desk.standards)
}

view Proof(setting: Setting, title: Str) {
  faults = setting.findings.map(finding => fault_text(finding.fault))

  <figure>
    <figcaption>
      <b>{title}</b> <span>
        if faults.is_empty() { "No faults" } else { {faults.join(" · ")} }
      </span>
    </figcaption>
    <div class="galley" role="img" aria-label={title}>
      for first in 0..setting.excerpt.lines.size by block_lines row_height 3000 {
        <Block setting={setting} first={first}/>
      }
    </div>
  </figure>
}

view Block(setting: Setting, first: Int) {
  (book, format) = (setting.excerpt, setting.excerpt.format)
  end = min(first + block_lines, book.lines.size)
  width = left_margin + format.measure + right_margin

  <svg viewBox="0 {first * format.leading} {width} {(end - first) * format.leading + 2 * padding}">
    for at in first..end {
      line = book.lines[at]
      <g transform="translate({left_margin} {padding + at * format.leading})">
        if at > 0 and book.lines[at - 1].place.page != line.place.page {
          <path class="page-turn" d="M{-left_margin} 0h{width}"/>
        }
        <PrintedLine book={book} findings={setting.findings} at={at} pitch={format.leading}/>
        if stretch_of(book, at) is some(stretch) {
          <text
            class="stretch"
            class.loose={desk.standards.is_loose(stretch)}
            x={format.measure + 600}
            y={baseline(book)}
          >
            "{stretch}%"
          </text>
        }
      </g>
    }
  </svg>
}
