// How far apart two measurements can be, and still be meant as the same. These are in thousandths
// of an em.

// A line this close to a margin counts as reaching it. That allows for hanging punctuation and for
// a scanner's wobble, and is less than any indent.
pub const tolerance = 700

// Edges that were set in line with each other are measured as no further apart than this.
pub const in_line = 200

// Rounding, in the file and here, can put this much between two sizes that should be equal.
pub const rounding = 3
