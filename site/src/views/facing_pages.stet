// Two facing pages, with the findings highlighted in the text and named in the margin.
import ./paper { left_margin, right_margin, top_margin }
import ./printed_line { PrintedLine, baseline }
import ../rules/findings { Finding, kind_of }
import ../rules/highlights { findings_between }
import ../state/desk
import ../state/lens
import ../state/review
import ../zoom/atlas { Spread }

pub view FacingPages(spread: Spread) {
  live findings = findings_between(desk.findings, spread.first, spread.end)

  <div class="facing">
    for side in 0..2 {
      page = spread.page_on(side)
      number = page.map(it => desk.page_names.number_of(it))
      <svg
        id="page-{page else 0}"
        class="page"
        class.blank={page is none}
        class.absent={page is none and spread.right == 1}
        viewBox="0 0 {paper.width} {paper.height}"
        role="img"
        aria-label={number.map(it => "Page {it}") else "A blank"}
        preserveAspectRatio={if side == 0 { "xMaxYMid" } else { "xMinYMid" }}
      >
        <rect class="paper" width={paper.width} height={paper.height}/>
        if number is some(folio) {
          <text class="folio" x={paper.center} y="1700">{folio}</text>
        }
        for at in spread.first..spread.end {
          if desk.book.lines[at].place.page == page { <Row at={at} findings={@findings}/> }
        }
      </svg>
    }
  </div>
}

view Row(at: Int, findings: [Finding]) {
  (line, format) = (desk.book.lines[at], desk.book.format)
  noted = findings.filter(finding => finding.at == at)

  <g
    class="row"
    class.selected={line.paragraph == review.selected and not line.is_caption}
    role="presentation"
    transform="translate({left_margin} {top_margin + line.top})"
    on.click={lens.show(:gaps, desk.atlas.slots[at])}
  >
    <rect class="band" x="-2400" width={format.measure + 2800} height={format.leading}/>
    <text class="line-number" x="-800" y={baseline(desk.book)}>{line.place.line}</text>
    <PrintedLine book={desk.book} findings={findings} at={at} pitch={format.leading}/>
    // Several notes are squeezed, so that they stay on the paper.
    <text
      class="notes"
      x={format.measure + 500}
      y={baseline(desk.book)}
      textLength={if noted.size > 1 { some(right_margin - 650) } else { none }}
      lengthAdjust="spacingAndGlyphs"
    >
      for i, finding in noted key i {
        <tspan class={kind_of(finding.fault).name} dx={if i == 0 { 0 } else { 250 }}>
          {margin_note(finding)}
        </tspan>
      }
    </text>
  </g>
}

fn margin_note(finding: Finding) -> Text {
  match finding.fault {
    :loose(stretch) => "{stretch}%"
    :hyphens(_) => "stack"
    :river(_) => "river"
    :widow => "widow"
    :orphan => "orphan"
  }
}
