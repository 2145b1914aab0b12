// A paragraph of the revise, beside its earlier setting.
import widgets/dialog
import ./side_by_side { NoSetting, SettingFigure, SideBySide }
import ./verdict_badge { VerdictBadge }
import ./wording { place_text }
import ../setting/resetting { Setting, as_printed }
import ../state/desk
import ../state/revise

pub view EarlierDialog(paragraph: Int, on.close) {
  live now = as_printed(desk.book, paragraph, desk.standards)
  live before = earlier_setting(paragraph)

  <dialog.Dialog class="earlier" aria-label="Earlier and revised" on.close={on.close()}>
    <h2 tabindex="-1" autofocus>
      "The paragraph at {place_text(desk.page_names, @now.excerpt.lines[0].place)} "
      if revise.verdict_on(paragraph) is some(verdict) { <VerdictBadge verdict={verdict}/> }
    </h2>
    <SideBySide>
      if @before is some(before) and revise.earlier is some(earlier) {
        place = place_text(earlier.page_names(), before.excerpt.lines[0].place)
        <SettingFigure setting={before} title="Earlier, at {place}"/>
      } else {
        <NoSetting>"This paragraph wasn't found in the earlier proofs."</NoSetting>
      }
      <SettingFigure setting={@now} title="Revised"/>
    </SideBySide>
    <footer><button on.click={on.close()}>"Close"</button></footer>
  </dialog.Dialog>
}

fn earlier_setting(paragraph: Int) -> Setting? {
  as_printed((try revise.earlier).book, try revise.partner_of(paragraph), desk.standards)
}
