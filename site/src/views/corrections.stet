// What the checker has asked for, to send to the typesetter.
import icons { Icon }
import widgets/dialog
import ./wording { advice, fault_text, place_text, request_text }
import ../rules/ledger { Request }
import ../setting/resetting { as_printed, improve }
import ../state/desk
import ../state/review

// One request, in the words that both the dialog and the download have.
data Correction { place: Text, opening: Text, findings: List<Text>, note: Text, trial: Trial? }

data Trial { advice: Text, lines: List<Text> }

pub view Corrections(on.close) {
  live requests = review.list_requests()

  <dialog.Dialog class="corrections" aria-label="Corrections" on.close={on.close()}>
    <h2>"Corrections"</h2>
    if @requests.is_empty() {
      <p class="empty">
        "You haven't asked for anything yet. Press Ask on a paragraph in the list."
      </p>
    }
    <ol class="requests">
      for paragraph, request in @requests row_height 160 {
        <Item paragraph={paragraph} request={request}/>
      }
    </ol>
    <footer>
      <button autofocus on.click={on.close()}>"Close"</button>
      <button class="primary" disabled={@requests.is_empty()} on.click={download(@requests)}>
        <Icon name={icons.download}/>"Download as text"
      </button>
    </footer>
  </dialog.Dialog>
}

view Item(paragraph: Int, request: Request) {
  live correction = correction_for(paragraph, request)

  <li class="correction">
    <header>
      <h3>{@correction.place}</h3>
      if request.is_repeat { <span class="badge warning">{request_text(request)}</span> }
      <button
        class="small"
        aria-label="Withdraw {@correction.place}"
        on.click={review.toggle_request(paragraph)}
      >
        "Withdraw"
      </button>
    </header>
    <q>{@correction.opening}</q>
    for i, finding in @correction.findings key i { <p>{finding}</p> }
    if not @correction.note.is_blank() { <p class="note">"Note: {@correction.note}"</p> }
    if @correction.trial is some(trial) {
      <p class="muted">{trial.advice}</p>
      <ol class="lines">
        for i, line in trial.lines key i { <li>{line}</li> }
      </ol>
    }
  </li>
}

fn correction_for(paragraph: Int, request: Request) -> Correction {
  first = desk.book.first_line_of(paragraph)
  findings = desk.all_findings
    .filter(finding => finding.paragraph == paragraph)
    .map(
      it => "{fault_text(it.fault)} at {place_text(desk.page_names, it.place, line_count: it.line_count())}"
    )

  Correction {
    place: place_text(desk.page_names, first.place),
    opening: first.text(),
    findings: if findings.is_empty() { ["No findings by the present standards"] } else { findings },
    note: request.note,
    trial: trial_for(paragraph),
  }
}

fn trial_for(paragraph: Int) -> Trial? {
  if not review.can_try(paragraph) { return none }
  printed = as_printed(desk.book, paragraph, desk.standards)
  better = try improve(printed, desk.standards, desk.hyphenates)
  Trial { advice: advice(printed, better), lines: better.excerpt.lines.map(line => line.text()) }
}

fn download(requests: Map<Int, Request>) {
  var text = "Corrections to {desk.title}\n"
  for paragraph, request in requests {
    correction = correction_for(paragraph, request)
    text.add("\n{correction.place}: {correction.opening}\n")
    if request.is_repeat { text.add("  {request_text(request)}\n") }
    for finding in correction.findings { text.add("  {finding}\n") }
    if not correction.note.is_blank() { text.add("  Note: {correction.note}\n") }
    if correction.trial is some(trial) {
      text.add("  {trial.advice}\n")
      for line in trial.lines { text.add("    {line}\n") }
    }
  }

  Files.download(Files.from_bytes("{desk.title} corrections.txt", "text/plain", text))
}
