// The size of a page and its margins, in the book's own units.
import ../state/desk

pub const left_margin = 3000
pub const top_margin = 2800

// The right margin has the checker's notes in it.
pub const right_margin = 4200
const bottom_margin = 1400

pub live width = left_margin + desk.book.format.measure + right_margin
pub live height = top_margin + desk.atlas.depth + bottom_margin
pub live center = left_margin + desk.book.format.measure / 2
