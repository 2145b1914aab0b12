// What the revise has done, and what became of the requests.
import fields
import extra/data_table
import widgets/dialog
import ./verdict_badge { VerdictBadge }
import ./wording { place_text }
import ../revising/carrying { Fate }
import ../revising/verdicts { Ruling, Verdict }
import ../rules/book { Book }
import ../rules/numbering { PageNames }
import ../state/review
import ../state/revise

// A paragraph of the earlier proofs.
data Row { paragraph: Int, place: Text, text: Text, verdict: Text, request: Text, note: Text }

Row is fields.Fields

// This stands above the list for as long as there's a comparison.
pub view ComparisonBar() {
  var shows_summary = false
  earlier = revise.earlier else return

  <div class="comparison" role="group" aria-label="Comparison">
    <p>"Compared with " <cite>{earlier.title}</cite></p>
    <button class="small" on.click={@shows_summary = true}>"Summary"</button>
    <button
      class="small narrow"
      aria-pressed={revise.is_narrowed}
      on.click={revise.toggle_narrowing()}
    >
      "Needs a look"
    </button>
    <Counts/>
  </div>
  if @shows_summary {
    <Summary earlier={earlier.book} names={earlier.page_names()} on.close={@shows_summary = false}/>
  }
}

view Counts() {
  <dl class="counts">
    for verdict in Verdict.all {
      <div>
        <dt><VerdictBadge verdict={verdict}/></dt>
        <dd>{revise.rulings.count(it => it.verdict == verdict).with_commas()}</dd>
      </div>
    }
  </dl>
}

view Summary(earlier: Book, names: PageNames, on.close) {
  live rows =
    revise.rulings.filter_map(it => row_for(earlier, names, it)).sorted_by(row => row.paragraph)
  live columns = [
    data_table.column("place", "Was at", sortable: false, width: 140, cell_class: "wrap"),
    data_table.column("text", "Opening words", sortable: false),
    data_table.column("verdict", "Verdict", filter: true, width: 110),
    data_table.column("request", "Request", filter: true, width: 210),
    data_table.column("note", "Note", sortable: false, width: 220),
  ]
  live table = data_table.table(@rows, row => "{row.paragraph}", @columns, is_paged: false)
  fates = Fate.all.map(
    fate => "{revise.outcomes.count((_, it) => it.fate == fate)} {fate.label.lower_ascii()}"
  )

  <dialog.Dialog class="summary" aria-label="Summary of the revise" on.close={on.close()}>
    <h2>"Summary of the revise"</h2>
    <Counts/>
    <p class="fates">
      "{revise.outcomes.size.with_noun("request", "requests")}: {fates.join(", ")}."
    </p>
    <p class="muted">
      "These are the paragraphs that are Fixed or Gone, and those that you asked for, at their pages and lines in the earlier proofs."
    </p>
    <data_table.Toolbar table={@table}/>
    <data_table.Table
      table={@table}
      label="Earlier paragraphs"
      empty="Nothing is Fixed or Gone, and nothing was asked for."
      style.max-height="45dvh"
    >
      view cell(row, field) {
        if field == "note" and not row.note.is_empty() {
          <span class="note">{row.note}</span>
        } else {
          "{@table.cell_text(row, field)}"
        }
      }
    </data_table.Table>
    <footer><button on.click={on.close()}>"Close"</button></footer>
  </dialog.Dialog>
}

fn row_for(earlier: Book, names: PageNames, ruling: Ruling) -> Row? {
  paragraph = try ruling.pair.earlier
  outcome = revise.outcomes.get(paragraph)
  if outcome is none and ruling.verdict is not some(:fixed | :gone) { return none }

  first = earlier.first_line_of(paragraph)
  Row {
    paragraph,
    place: place_text(names, first.place),
    text: first.text(),
    verdict: ruling.verdict?.label else "",
    request: outcome.map(it => fate_text(it.fate, ruling.pair.revised)) else "",
    note: outcome?.request.note else "",
  }
}

// What she has decided on the revise stands, so a request that was carried over may have ended.
fn fate_text(fate: Fate, partner: Int?) -> Text {
  if fate == :carried and partner is some(paragraph) and review.request_for(paragraph) is none {
    return "{fate.label}, then {if review.is_ticked(paragraph) { "ticked" } else { "withdrawn" }}"
  }

  fate.label
}
