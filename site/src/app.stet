import widgets/toasts
import ./state/desk
import ./views/ranked_list { RankedList }
import ./views/stage { Stage }
import ./views/strip { Strip }
import ./views/toolbar { Toolbar }

view Page() {
  <div class="app">
    <header class="masthead dark">
      <h1>"Every Line of the Book"</h1>
      <p class="volume">
        <cite>{desk.title}</cite>
        <span>
          "{desk.atlas.page_count.with_noun("page", "pages")}, {desk.book.lines.size.with_noun("line", "lines")}"
        </span>
      </p>
    </header>
    <Strip/>
    <main>
      <section class="bench" aria-label="Proofs"><Toolbar/><Stage/></section>
      <RankedList/>
    </main>
    <toasts.ToastList/>
  </div>
}
