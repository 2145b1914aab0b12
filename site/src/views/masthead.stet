// The page's name, the book's, and the buttons for the book as a whole.
import icons { Icon }
import ./corrections { Corrections }
import ./findings_table { FindingsTable }
import ./settings { StandardsMenu, TypesettingMenu }
import ../state/commands
import ../state/desk
import ../state/opening

pub view Masthead() {
  var shows_findings = false
  var shows_corrections = false
  pages = desk.atlas.page_count.with_noun("page", "pages")
  lines = desk.book.lines.size.with_noun("line", "lines")

  <header class="masthead dark">
    <h1>"Every Line of the Book"</h1>
    <p class="volume"><cite>{desk.title}</cite><span>"{pages}, {lines}"</span></p>
    <div class="actions">
      if desk.manuscript is not none { <TypesettingMenu/> }
      <StandardsMenu/>
      <button class="ghost small" on.click={@shows_findings = true}>
        <Icon name={icons.list}/><span class="button-words">"All findings"</span>
      </button>
      <button class="ghost small" on.click={@shows_corrections = true}>
        <Icon name={icons.pencil_line}/><span class="button-words">"Corrections"</span>
      </button>
      <button class="ghost small" on.click={commands.obey(:help)}>
        <Icon name={icons.circle_question_mark}/><span class="button-words">"Help"</span>
      </button>
    </div>
    <div class="actions open">
      <button class="small" on.click={opening.ask(:revise)}>
        <Icon name={icons.book_copy}/>"Open revised proofs"
      </button>
      <button class="primary small" on.click={opening.ask(:book)}>
        <Icon name={icons.book_open}/>"Open a book"
      </button>
    </div>
  </header>
  if @shows_findings { <FindingsTable on.close={@shows_findings = false}/> }
  if @shows_corrections { <Corrections on.close={@shows_corrections = false}/> }
}
