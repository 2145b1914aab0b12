// A paragraph as it's printed, beside a better way to set it.
import widgets/dialog
import ./side_by_side { NoSetting, SettingFigure, SideBySide }
import ./wording { advice, place_text }
import ../setting/resetting { as_printed, improve }
import ../state/desk

pub view ResetDialog(paragraph: Int, on.close) {
  live printed = as_printed(desk.book, paragraph, desk.standards)
  live better = improve(@printed, desk.standards, desk.hyphenates)

  <dialog.Dialog class="reset" aria-label="A trial resetting" on.close={on.close()}>
    <h2>"The paragraph at {place_text(desk.page_names, @printed.excerpt.lines[0].place)}"</h2>
    <SideBySide>
      <SettingFigure setting={@printed} title="As printed"/>
      if @better is some(better) {
        <SettingFigure setting={better} title="Reset"/>
      } else {
        <NoSetting>
          "No other line breaks or tracking did better. It may take a change of wording, or a line gained or lost in an earlier paragraph."
        </NoSetting>
      }
    </SideBySide>
    <footer>
      if @better is some(better) { <p class="advice">{advice(@printed, better)}</p> }
      <button on.click={on.close()}>"Close"</button>
    </footer>
  </dialog.Dialog>
}
