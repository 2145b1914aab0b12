// The paragraphs that are most worth resetting, worst first.
import icons { Icon }
import ./summary { ComparisonBar }
import ./verdict_badge { VerdictBadge }
import ./wording { fault_text, place_text, request_text }
import ../rules/findings { Finding, Kind, kind_of }
import ../rules/ledger { Note, longest_note }
import ../rules/ranking { Entry }
import ../state/desk
import ../state/review
import ../state/revise

pub view RankedList() {
  <aside aria-label="Findings">
    <div class="kinds" role="group" aria-label="Kinds of fault to show">
      for kind in Kind.all { <KindToggle kind={kind}/> }
    </div>
    <ComparisonBar/>
    <header>
      <h2>"Most worth resetting"</h2>
      <p class="progress">
        "{review.ticked_count} of {review.entries.size.with_commas()} ticked off"
      </p>
    </header>
    if review.entries.is_empty() {
      <p class="empty">
        if desk.all_findings.is_empty() {
          "Nothing needs resetting. Every line meets your standards."
        } else {
          "All of the findings are hidden. Turn a kind of fault back on to see them."
        }
      </p>
    } else if not review.entries.any(entry => revise.is_listed(entry.paragraph)) {
      <p class="empty">"Nothing needs a look. Every entry is ticked or the Same."</p>
    }
    <ol id="ranking">
      for index, entry in review.entries if revise.is_listed(entry.paragraph) row_height 100 {
        <Card entry={entry} rank={index + 1}/>
      }
    </ol>
  </aside>
}

view KindToggle(kind: Kind) {
  live count = desk.all_findings.count(finding => kind_of(finding.fault) == kind)

  <button
    class="plain kind {kind.name}"
    aria-label={kind.label}
    aria-pressed={not desk.hidden_kinds.has(kind)}
    on.click={desk.toggle_kind(kind)}
  >
    <b>{@count.with_commas()}</b>
    <span>{kind.label}</span>
  </button>
}

view Card(entry: Entry, rank: Int) {
  live is_selected = review.selected == entry.paragraph
  live is_ticked = review.is_ticked(entry.paragraph)
  live request = review.request_for(entry.paragraph)
  (first, _) = desk.book.lines_of(entry.paragraph)

  <li class="entry" class.selected={@is_selected} class.ticked={@is_ticked}>
    <button class="plain opening" aria-current={@is_selected} on.click={review.select(entry)}>
      <span class="rank">{rank}</span>
      <q>{desk.book.lines[first].text()}</q>
      <span class="points">"{entry.points} pts"</span>
    </button>
    <button
      class="small ask"
      aria-label="Ask for number {rank}"
      aria-pressed={@request is not none}
      on.click={review.toggle_request(entry.paragraph)}
    >
      "Ask"
    </button>
    <input
      type="checkbox"
      title="Let it stand"
      aria-label="Tick off number {rank}"
      checked={@is_ticked}
      on.change={review.toggle_tick(entry.paragraph)}
    />
    <div class="faults">
      if revise.verdict_on(entry.paragraph) is some(verdict) {
        <div class="verdict">
          <VerdictBadge verdict={verdict}/>
          <button
            class="link"
            aria-label="Earlier setting of number {rank}"
            on.click={revise.show(entry.paragraph)}
          >
            "Earlier setting"
          </button>
        </div>
      }
      for i, finding in entry.findings key i { <FindingButton finding={finding}/> }
      if @request is some(request) {
        <div class="request">
          <span class="badge warning">{request_text(request)}</span>
          <input
            aria-label="Note for number {rank}"
            placeholder="A note for the typesetter"
            maxlength={longest_note}
            value={request.note}
            on.input={if Note.of(value) is some(note) { review.set_note(entry.paragraph, note) }}
          />
        </div>
      }
      if @is_selected and review.can_try(entry.paragraph) {
        <button class="small try" on.click={review.begin_trial(entry.paragraph)}>
          <Icon name={icons.wand_sparkles}/>"Try resetting it"
        </button>
      }
    </div>
  </li>
}

view FindingButton(finding: Finding) {
  <button class="plain fault {kind_of(finding.fault).name}" on.click={review.examine(finding)}>
    <span class="what">{fault_text(finding.fault)}</span>
    " "
    <span class="where">
      {place_text(desk.page_names, finding.place, line_count: finding.line_count())}
    </span>
  </button>
}
