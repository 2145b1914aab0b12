import uploads
import widgets/toasts
import ./state/commands
import ./state/opening
import ./state/review
import ./state/revise
import ./views/earlier_dialog { EarlierDialog }
import ./views/help { Help }
import ./views/masthead { Masthead }
import ./views/open_dialog { OpenDialog, ReviseDialog, open_first }
import ./views/ranked_list { RankedList }
import ./views/reset_dialog { ResetDialog }
import ./views/stage { Stage }
import ./views/strip { Strip }
import ./views/toolbar { Toolbar }

view Page() {
  <div on.keydown={commands.press(event)}>
    <uploads.DropZone class="app" on.files={open_first(value)}>
      <Masthead/>
      <Strip/>
      <main>
        <section class="bench" aria-label="Proofs"><Toolbar/><Stage/></section>
        <RankedList/>
      </main>
      if opening.asking_for == :book { <OpenDialog/> }
      if opening.asking_for == :revise { <ReviseDialog/> }
      if commands.shows_help { <Help/> }
      if review.on_trial is some(paragraph) {
        <ResetDialog paragraph={paragraph} on.close={review.end_trial()}/>
      }
      if revise.on_show is some(paragraph) {
        <EarlierDialog paragraph={paragraph} on.close={revise.show(none)}/>
      }
    </uploads.DropZone>
    <toasts.ToastList/>
  </div>
}
