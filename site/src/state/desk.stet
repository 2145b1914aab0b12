// The book that's on the checker's desk, and what has been found in it.
import storage
import ../rules/book { Book }
import ../rules/findings { Kind, Standards, inspect, without_kinds }
import ../setting/sample
import ../setting/typesetter { Design, typeset }
import ../zoom/atlas { Atlas }

pub var title: Text = sample.title
pub var design = Design {}

// The text that the book was set from, or none if it came as word positions.
pub var manuscript: Text? = sample.manuscript()
pub var book: Book = typeset(@manuscript else "", @design)
pub var hidden_kinds = Set<Kind>()

live saved_standards = storage.slot("standards", Standards {})

pub live standards = @saved_standards.value
pub live atlas = Atlas(@book)
pub live hyphenates = @book.lines.any(line => line.ends_at == :syllable)
pub live all_findings = inspect(@book, @standards)
pub live findings = without_kinds(@all_findings, @hidden_kinds)

pub fn set_manuscript(title: Str, text: Str) {
  (@title, @manuscript, @book) = (title, text, typeset(text, @design))
}

pub fn set_proofs(title: Str, book: Book) { (@title, @manuscript, @book) = (title, none, book) }

pub fn set_design(design: Design) {
  @design = design
  if @manuscript is some(text) { @book = typeset(text, design) }
}

pub fn set_standards(standards: Standards) { @saved_standards.set(standards) }

pub fn toggle_kind(kind: Kind) {
  if @hidden_kinds.has(kind) { @hidden_kinds.swap_remove(kind) } else { @hidden_kinds.add(kind) }
}
