// The checker's way down the ranked list: which paragraph she's on, and what she has decided.
import storage
import ./desk
import ./lens
import ../older/saves
import ../reading/tolerances { tolerance }
import ../revising/carrying { Change, Outcome, carry_over }
import ../rules/book { Book }
import ../rules/findings { Finding, kind_of }
import ../rules/ledger { Edition, Ledger, Note, Request, Stance }
import ../rules/ranking { Entry, rank }
import ../rules/ticks { tick_for }
import ../zoom/viewport { Level }

pub live entries = rank(desk.findings, desk.standards)

var chosen: Int? = none

// A change of standards can take the chosen paragraph off the list, and then nothing is selected.
pub live selected_index = @entries.find_where(entry => entry.paragraph == @chosen)
pub live selected = @selected_index.map(index => @entries[index].paragraph)

// The paragraph that's being tried in another setting.
pub var on_trial: Int? = none

pub live saved_ledger = storage.slot("ledger", Ledger())
pub live edition = edition_of(desk.book, desk.fingerprint)

pub live ticked_count = @entries.count(entry => is_ticked(entry.paragraph))

pub fn reset() {
  (@chosen, @on_trial) = (none, none)
  Window.scroll("ranking", 0, 0)
}

pub fn select(entry: Entry) { look_at(entry.findings[0], :pages) }

// `direction` is 1 for the next paragraph down the list, and -1 for the one before. The selected
// one may itself have left the list, by being ticked.
pub fn select_neighbor(direction: Int, is_listed: fn(Int) -> Bool) {
  found = match @selected_index {
    some(index) if direction < 0 => @entries[..index].last_where(it => is_listed(it.paragraph))
    some(index) => @entries[index + 1..].first_where(it => is_listed(it.paragraph))
    none => @entries.first_where(it => is_listed(it.paragraph))
  }

  entry = found else return
  select(entry)
  Window.reveal_row("ranking", "{entry.paragraph}")
}

// A stranded line only makes sense on its page. The other faults are best seen close up.
pub fn examine(finding: Finding) {
  look_at(finding, if kind_of(finding.fault) == :stranded { :pages } else { :gaps })
}

fn look_at(finding: Finding, level: Level) {
  @chosen = finding.paragraph
  lens.show(level, desk.atlas.slots[finding.at + finding.line_count() / 2])

  // On a phone the list is below the proofs, which may have been scrolled away.
  Window.scroll_into_view(if level == :pages { "page-{finding.place.page}" } else { "close-up" })
}

// A paragraph of more lines than this is several pages long, and too much to compare by eye.
const longest_trial = 150

// The composer can't leave room for a drop capital, or indent any line but the first.
pub fn can_try(paragraph: Int) -> Bool {
  lines = desk.book.text_of(paragraph)
  lines.size <= longest_trial
    and lines[0].capital is none
    and lines[1..].all(line => line.words[0].left <= tolerance)
}

pub fn begin_trial(paragraph: Int) { @on_trial = paragraph }

pub fn end_trial() { @on_trial = none }

pub fn is_ticked(paragraph: Int) -> Bool { stance_on(paragraph).is_ticked(desk.standards) }

pub fn request_for(paragraph: Int) -> Request? {
  if stance_on(paragraph) is :asked(request) { request } else { none }
}

// Each paragraph that's asked for, in the order of the book, whether or not it's in the list.
pub fn list_requests() -> Map<Int, Request> {
  Map.of_pairs(@edition.ticks.filter_map((it, _) => (it, try request_for(it))))
}

pub fn toggle_tick(paragraph: Int) {
  decide(paragraph, if is_ticked(paragraph) { :clear } else { :ticked([]) })
}

pub fn toggle_request(paragraph: Int) {
  decide(paragraph, if request_for(paragraph) is none { :asked(Request {}) } else { :clear })
}

pub fn set_note(paragraph: Int, note: Note) {
  if request_for(paragraph) is some(request) {
    decide(paragraph, :asked(Request { ..request, note }))
  }
}

// The book on the desk is the revise of this one.
pub fn carry_from(earlier: Book, fingerprint: Int, changes: [Change]) -> Map<Int, Outcome> {
  (from, to, standards) = (edition_of(earlier, fingerprint), @edition, desk.standards)
  @saved_ledger.change(ledger => carry_over(edit ledger, from, to, changes, standards))
}

pub fn stance_on(paragraph: Int) -> Stance {
  @saved_ledger.value.decision_on(@edition, paragraph)?.stance else :clear
}

fn decide(paragraph: Int, stance: Stance) {
  proofs = @edition
  @saved_ledger.change(ledger => ledger.decide(proofs, paragraph, stance))
}

pub fn edition_of(book: Book, id: Int) -> Edition {
  ticks = Map.of(book.paragraphs(), paragraph => (paragraph, tick_for(book, paragraph)))
  Edition { id, ticks, ticked_outside_ledger: saves.ticked_outside_ledger(book, ticks) }
}
