// The book that's on the checker's desk, and what has been found in it.
import json { Json }
import storage
import ../rules/book { Book }
import ../rules/findings { Kind, Standards, inspect, without_kinds }
import ../rules/numbering { Folio, Numbering, PageNames }
import ../rules/ticks { fingerprint_of }
import ../setting/sample
import ../setting/typesetter { Design, typeset }
import ../zoom/atlas { Atlas }

pub var title: Text = sample.title
pub var design = Design {}

// The text that the book was set from, or none if it came as word positions.
pub var manuscript: Text? = sample.manuscript()
pub var book: Book = typeset(@manuscript else "", @design)
pub var hidden_kinds = Set<Kind>()

live saved_standards = storage.slot("standards", Standards {})

// Each is kept under the fingerprint of its proofs.
data Numberings is Json { by_proofs: Map<Int, Numbering> = Map() }

live saved_numberings = storage.slot("numberings", Numberings {})

pub live standards = @saved_standards.value
pub live fingerprint = fingerprint_of(@book)
pub live numbering = numbering_for(@fingerprint)
pub live page_names = PageNames(@book, @numbering)
pub live atlas = Atlas(@book, numbering: @numbering)
pub live hyphenates = @book.lines.any(line => line.ends_at == :syllable)
pub live all_findings = inspect(@book, @standards)
pub live findings = without_kinds(@all_findings, @hidden_kinds)

pub fn set_manuscript(title: Str, text: Str) {
  (@title, @manuscript, @book) = (title, text, typeset(text, @design))
}

pub fn set_proofs(title: Str, book: Book) { (@title, @manuscript, @book) = (title, none, book) }

pub fn set_design(design: Design) {
  @design = design
  if @manuscript is some(text) { @book = typeset(text, design) }
}

pub fn set_standards(standards: Standards) { @saved_standards.set(standards) }

pub fn numbering_for(proofs: Int) -> Numbering {
  @saved_numberings.value.by_proofs.get(proofs) else Numbering()
}

pub live has_any_numberings = not @saved_numberings.value.by_proofs.is_empty()

// With none, the page loses the number that it was given.
pub fn number_page(page: Int, folio: Folio?) {
  proofs = @fingerprint
  @saved_numberings.change(saved => {
    edit its_own = saved.by_proofs.get_or_insert(proofs, Numbering())
    if folio is some(given) { its_own.give(page, given) } else { its_own.remove(page) }
  })
}

// A numbering that she has emptied is still the book's own.
pub fn start_numbering_from(earlier: Int) {
  (proofs, inherited) = (@fingerprint, numbering_for(earlier))
  if inherited.starts.is_empty() { return }
  @saved_numberings.change(saved => {
    if not saved.by_proofs.has(proofs) { saved.by_proofs[proofs] = inherited }
  })
}

pub fn toggle_kind(kind: Kind) {
  if @hidden_kinds.has(kind) { @hidden_kinds.swap_remove(kind) } else { @hidden_kinds.add(kind) }
}
