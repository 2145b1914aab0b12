// What the colors mean, how paragraphs are ranked, the keys, and how pages are numbered and a
// revise is checked.
import widgets/dialog
import widgets/shortcuts
import ./verdict_badge { VerdictBadge }
import ../revising/verdicts { Verdict }
import ../rules/ledger { longest_note }
import ../rules/numbering { highest_given }
import ../state/commands
import ../state/desk

pub view Help() {
  <dialog.Dialog class="help" aria-label="Help" on.close={commands.close_help()}>
    <h2 tabindex="-1" autofocus>"Reading the proofs"</h2>
    <div class="sides">
      <div>
        <p>
          "The strip has a bar for every line, as tall as its spaces are stretched. Scroll or pinch on it to zoom, drag to move, and click to look closer. Zoomed out, a bar shows the loosest of its lines."
        </p>
        <Faults/>
        <p class="muted">
          "Lines are counted from the top of each page, with headings but without running heads or footnotes. The sample novel is made of shuffled phrases, so don't wait for the plot."
        </p>
      </div>
      <shortcuts.Sheet commands={commands.all}/>
    </div>
    <Numbering/>
    <Revising/>
    <footer><button on.click={commands.close_help()}>"Close"</button></footer>
  </dialog.Dialog>
}

view Faults() {
  standards = desk.standards

  <dl class="faults">
    <dt class="loose">"Loose line"</dt>
    <dd>
      "Its spaces average over {standards.loose_above}% of a normal one. A paragraph's short last line never counts. "
      <small>"10 points, and 1 for each 5% more"</small>
    </dd>
    <dt class="hyphens">"Hyphen stack"</dt>
    <dd>
      "{standards.stack_lines} lines in a row end in hyphens, on one page. "
      <small>"15 points, and 10 for each line more"</small>
    </dd>
    <dt class="river">"River"</dt>
    <dd>
      "Gaps overlap by half a space or more, down {standards.river_lines} lines of a paragraph on one page. "
      <small>"15 points, and 5 for each line more"</small>
    </dd>
    <dt class="stranded">"Stranded line"</dt>
    <dd>
      "A widow is a paragraph's last line at the top of a page, and an orphan is its first at the foot. "
      <small>"20 points for a widow, and 10 for an orphan"</small>
    </dd>
  </dl>
}

view Numbering() {
  <h3>"Numbering the pages"</h3>
  <p>
    "Pages go by their place in the file until you number them. In " <b>"Page numbers"</b>
    ", pick a page of the file and give its printed number, in digits from 1 to {highest_given} or in lower-case roman. The pages after it count on in the same style, blank ones included, until the next that you number. Those before the first keep the file's numbers. You can change or remove a number there too."
  </p>
  <p>
    "Printed numbers are then used everywhere, with odd ones on the right, and "
    <b>"All findings"</b>
    " has the file's page as well. So does any place on a page that shares its number with another. Numbering changes no finding, tick, request or verdict."
  </p>
  <p>
    "It's remembered for those very proofs. A revise that has no numbering of its own starts with a copy, and the earlier proofs' places go by theirs."
  </p>
}

view Revising() {
  <h3>"Sending corrections"</h3>
  <p>
    "Tick a paragraph to let it stand, or press Ask to have it reset, with a note of up to {longest_note} characters. Choosing one clears the other. Both are remembered until the paragraph is moved, reworded or reset, as it is if a line's indent, or all the white between its words, changes by half an em or more. "
    <b>"Corrections"</b>
    " has your requests in book order, with their findings and any better trial resetting. You can withdraw one there, or download them all for the typesetter."
  </p>
  <h3>"Checking the revise"</h3>
  <p>
    "With the earlier proofs open, choose " <b>"Open revised proofs"</b>
    ". Paragraphs are paired by their letters and digits: those that are identical, then those with the same first 30, and then the same last 30. Each that has findings in either proofs gets the first of these verdicts that fits, by your present standards, and counting hidden faults too."
  </p>
  <dl class="faults verdicts">
    for verdict in Verdict.all {
      <dt><VerdictBadge verdict={verdict}/></dt>
      <dd>{meaning(verdict)}</dd>
    }
  </dl>
  <p>
    "A tick carries over only if its paragraph is set alike and each fault was there before. A request is done if its paragraph is Fixed, and not found if it's Gone. Any other carries over with its note, as “asked before”. Whatever you set or clear on the revise stands, even if you compare the two again."
  </p>
  <p>
    <b>"Summary"</b>
    " lists the Fixed and Gone paragraphs, and what became of each request. "
    <b>"Needs a look"</b>
    " narrows the list to the entries that you've asked for, and the unticked ones that aren't Same or have a new fault. "
    <b>"Earlier setting"</b>
    " shows a paragraph both ways, and "
    <b>"All findings"</b>
    " has each verdict, request and note. Opening a book, or reloading the page, ends the comparison."
  </p>
}

table meaning(verdict: Verdict) -> Str {
  :same   => "It's set alike, with the same words in each line and no line's indent or white changed by half an em, wherever it now falls. It has the same faults, or pages and pictures break it at the same lines."
  :gone   => "It's only in the earlier proofs."
  :fixed  => "It has no findings now."
  :new    => "It had no findings, or is only in the revise."
  :worse  => "It has more points than it had."
  :better => "It has fewer points."
  :level  => "It has changed, but has as many points."
}
