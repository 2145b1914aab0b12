// Asks for proofs to check, for a text to set, or for a revise.
import icons { Icon }
import uploads
import widgets/dialog
import ../reading/word_table { write_words }
import ../state/desk
import ../state/opening

const example_lines = 600

// It's kept here so that closing the dialog by mistake doesn't lose it.
var pasted = ""

pub view OpenDialog() {
  <dialog.Dialog class="open" aria-label="Open a book" on.close={opening.cancel()}>
    <h2>"Open a book"</h2>
    <p class="muted">"It's read here in your browser, and isn't sent anywhere."</p>
    if opening.problem is some(problem) { <p class="alert danger" role="alert">{problem}</p> }
    <div class="ways">
      <FromProofs/>
      <FromText/>
    </div>
    <footer>
      <button class="ghost" on.click={opening.open_sample()}>"Back to the sample novel"</button>
      <button on.click={opening.cancel()}>"Cancel"</button>
    </footer>
  </dialog.Dialog>
}

pub view ReviseDialog() {
  <dialog.Dialog aria-label="Open revised proofs" on.close={opening.cancel()}>
    <h2>"Open revised proofs"</h2>
    <p>
      "They'll be compared with " <cite>{desk.title}</cite>
      ", which is open now, and your ticks and requests will be carried over. Choose or drop any file that you could open as a book."
    </p>
    if opening.problem is some(problem) { <p class="alert danger" role="alert">{problem}</p> }
    <footer>
      <button on.click={opening.cancel()}>"Cancel"</button>
      <ChooseFile/>
    </footer>
  </dialog.Dialog>
}

view ChooseFile() {
  <uploads.FileButton
    class="primary"
    accept=".tsv,.csv,.txt,.md"
    multiple={false}
    on.files={open_first(value)}
  >
    <Icon name={icons.folder_open}/>
    "Choose a file"
  </uploads.FileButton>
}

view FromProofs() {
  <div class="way">
    <h3>"Check typeset proofs"</h3>
    <p>"Give it the position of every word. From a PDF, this makes the file:"</p>
    <pre>"pdftotext -tsv proofs.pdf"</pre>
    <p>"Or use a CSV with a row for each word, in any unit:"</p>
    <pre>"page,line,left,width,text\n12,1,72.0,17.1,The"</pre>
    <div class="row">
      <ChooseFile/>
      <button class="link" on.click={download_example()}>"Download an example"</button>
    </div>
  </div>
}

view FromText() {
  <form class="way" on.submit={opening.open_text("Your text", @pasted, :book)}>
    <h3>"Or have a text set"</h3>
    <p>
      "Paste it, or choose a .txt file. A line that begins with “# ” or “Chapter 1” starts a chapter."
    </p>
    <textarea
      aria-label="Text to set"
      placeholder="It was a bright, cold morning…"
      value={edit @pasted}
    ></textarea>
    <button disabled={@pasted.is_blank()}>"Set this text"</button>
  </form>
}

// A file that's dropped is a revise only while she's being asked for one.
pub fn open_first(files: [File]) {
  if files.first() is some(file) { opening.open_file(file, opening.asking_for else :book) }
}

fn download_example() {
  words = write_words(desk.book.lines[..min(example_lines, desk.book.lines.size)])
  Files.download(Files.from_bytes("word-positions.csv", "text/csv", words))
}
