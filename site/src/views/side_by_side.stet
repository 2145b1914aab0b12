// Two settings of one paragraph, beside each other.
import ./printed_line { PrintedLine, baseline }
import ./wording { fault_text }
import ../rules/spacing { stretch_of }
import ../setting/resetting { Setting }
import ../state/desk

const left_margin = 1200
const right_margin = 3200
const padding = 900

// A paragraph can be hundreds of pages long, so it's drawn in blocks, as they come into view.
const block_lines = 150

pub view SideBySide(children: view()) {
  <div class="settings">children()</div>
}

// This takes a figure's place, and says why there's none.
pub view NoSetting(children: view()) {
  <p class="empty">children()</p>
}

pub view SettingFigure(setting: Setting, title: Str) {
  faults = setting.findings.map(finding => fault_text(finding.fault))

  <figure>
    <figcaption>
      <b>{title}</b> <span>
        if faults.is_empty() { "No faults" } else { {faults.join(" · ")} }
      </span>
    </figcaption>
    <div class="galley" role="img" aria-label={title}>
      for first in 0..setting.excerpt.lines.size by block_lines row_height 3000 {
        <Block setting={setting} first={first}/>
      }
    </div>
  </figure>
}

view Block(setting: Setting, first: Int) {
  (book, format) = (setting.excerpt, setting.excerpt.format)
  end = min(first + block_lines, book.lines.size)
  width = left_margin + format.measure + right_margin

  <svg viewBox="0 {first * format.leading} {width} {(end - first) * format.leading + 2 * padding}">
    for at in first..end {
      line = book.lines[at]
      <g transform="translate({left_margin} {padding + at * format.leading})">
        if at > 0 and book.lines[at - 1].place.page != line.place.page {
          <path class="page-turn" d="M{-left_margin} 0h{width}"/>
        }
        <PrintedLine book={book} findings={setting.findings} at={at} pitch={format.leading}/>
        if stretch_of(book, at) is some(stretch) {
          <text
            class="stretch"
            class.loose={desk.standards.is_loose(stretch)}
            x={format.measure + 600}
            y={baseline(book)}
          >
            "{stretch}%"
          </text>
        }
      </g>
    }
  </svg>
}
