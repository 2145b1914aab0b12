// What the marks mean, how paragraphs are ranked, and the keys.
import widgets/dialog
import widgets/shortcuts
import ../state/commands
import ../state/desk

pub view Help() {
  <dialog.Dialog class="help" aria-label="Help" on.close={commands.close_help()}>
    <h2>"Reading the proofs"</h2>
    <div class="sides">
      <div>
        <p>
          "The strip has a bar for every line, as tall as its spaces are stretched. Scroll or pinch on it to zoom, drag to move, and click to look closer. Zoomed out, a bar shows the loosest of its lines."
        </p>
        <Faults/>
        <p class="muted">
          "Lines are counted from the top of each page, with headings but without running heads or footnotes. The sample novel is made of shuffled phrases, so don't wait for the plot."
        </p>
      </div>
      <shortcuts.Sheet commands={commands.all}/>
    </div>
    <footer><button on.click={commands.close_help()}>"Close"</button></footer>
  </dialog.Dialog>
}

view Faults() {
  standards = desk.standards

  <dl class="faults">
    <dt class="loose">"Loose line"</dt>
    <dd>
      "Its spaces average over {standards.loose_above}% of a normal one. A paragraph's short last line never counts. "
      <small>"10 points, and 1 for each 5% more"</small>
    </dd>
    <dt class="hyphens">"Hyphen stack"</dt>
    <dd>
      "{standards.stack_lines} lines in a row end in hyphens, on one page. "
      <small>"15 points, and 10 for each line more"</small>
    </dd>
    <dt class="river">"River"</dt>
    <dd>
      "Gaps overlap by half a space or more, down {standards.river_lines} lines of a paragraph on one page. "
      <small>"15 points, and 5 for each line more"</small>
    </dd>
    <dt class="stranded">"Stranded line"</dt>
    <dd>
      "A widow is a paragraph's last line at the top of a page, and an orphan is its first at the foot. "
      <small>"20 points for a widow, and 10 for an orphan"</small>
    </dd>
  </dl>
}
