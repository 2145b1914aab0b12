// Where the checker gives pages their printed numbers.
import widgets/dialog
import ../rules/numbering { Start, highest_given, read_folio }
import ../state/desk
import ../state/lens

live last_page = desk.book.lines[desk.book.lines.size - 1].place.page

pub view NumberingDialog(on.close) {
  var page = "{first_page_in_view()}"
  var number = ""
  var problem: Text? = none

  fn give() {
    chosen = read_page(@page) else {
      @problem = "The file's page has to be a whole number from 1 to {@last_page}."
      return
    }

    folio = read_folio(@number.trim()) else {
      @problem = "A printed number has to be in digits from 1 to {highest_given}, or in lower-case roman as it's usually written, such as iv or xii."
      return
    }

    lens.keep_place(() => desk.number_page(chosen, folio))
    (@number, @problem) = ("", none)
  }

  fn change(start: Start) {
    (@page, @number, @problem) = ("{start.page}", start.folio.text(), none)
    Window.focus("printed-number")
  }

  fn remove(start: Start) {
    lens.keep_place(() => desk.number_page(start.page, none))
    @problem = none
  }

  <dialog.Dialog class="numbering" aria-label="Page numbers" on.close={on.close()}>
    <h2>"Page numbers"</h2>
    <p class="muted">
      "Pick a page of the file, and give the number that's printed on it. The pages after it count on, until the next that you number."
    </p>
    <form on.submit={give()}>
      <label>"File page" <input inputmode="numeric" autocomplete="off" value={edit @page}/></label>
      <label>
        "Printed number"
        <input
          id="printed-number"
          autocapitalize="none"
          autocomplete="off"
          spellcheck="false"
          value={edit @number}
        />
      </label>
      <button class="primary">"Number it"</button>
    </form>
    <p class="preview">
      if read_page(@page) is some(chosen) { <Opening page={chosen}/> }
    </p>
    if @problem is some(problem) { <p class="alert danger" role="alert">{problem}</p> }
    if desk.numbering.starts.is_empty() {
      <p class="empty">"You haven't numbered any, so the pages have the file's numbers."</p>
    }
    <ul class="list">
      for start in desk.numbering.starts {
        <li>
          <div class="given">"File page {start.page} is " <b>"p. {start.folio.text()}"</b></div>
          <button class="small" aria-label="Change file page {start.page}" on.click={change(start)}>
            "Change"
          </button>
          <button class="small" aria-label="Remove file page {start.page}" on.click={remove(start)}>
            "Remove"
          </button>
        </li>
      }
    </ul>
    if desk.page_names.has_repeats() {
      <p class="alert warning">
        "Some pages have the same number, so a place on one of them gives the file's page too."
      </p>
    }
    <footer><button on.click={on.close()}>"Close"</button></footer>
  </dialog.Dialog>
}

// This shows her that she has picked the page that she meant.
view Opening(page: Int) {
  if desk.book.lines.first_where(line => line.place.page == page) is some(line) {
    "It begins " <q>{line.text()}</q>
  } else {
    "It has no lines."
  }
}

fn first_page_in_view() -> Int {
  desk.book.lines.get(lens.lines_in_view.0)?.place.page else @last_page
}

// A revise may be shorter than the proofs that its numbers were copied from.
fn read_page(typed: Str) -> Int? {
  page = try typed.trim().parse_digits(10)
  is_given = desk.numbering.starts.any(start => start.page == page)
  if 1 <= page <= @last_page or is_given { page } else { none }
}
