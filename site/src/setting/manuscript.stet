// Finds the headings and paragraphs in plain text.

pub type Block = heading(Text) | paragraph(Text)

const longest_heading = 80
const longest_wrapped_line = 120

// Blank lines part the paragraphs. In a text that has none, or that has many long lines, each line
// is a paragraph.
pub fn blocks_of(text: Str) -> List<Block> {
  rows = text.trim().lines()
  is_wrapped = rows.any(row => row.is_blank()) and not has_many_long_lines(rows)
  var blocks = List<Block>(), gathered = ""
  for row in rows {
    is_marked = is_heading_mark(row.cut(' ').0)
    if is_marked { finish(edit blocks, edit gathered) }
    if not row.is_blank() { gathered.add("{row}\n") }
    if is_marked or row.is_blank() or not is_wrapped { finish(edit blocks, edit gathered) }
  }

  finish(edit blocks, edit gathered)
  blocks
}

fn has_many_long_lines(rows: [Str]) -> Bool {
  long = rows.count(row => not row.is_blank() and row.trim().char_count() > longest_wrapped_line)
  10 * long > rows.count(row => not row.is_blank())
}

fn finish(edit blocks: List<Block>, edit gathered: Text) {
  words = gathered.words().list()
  (text, first_row) = (words.join(" "), gathered.cut('\n').0.words().list())
  if words is [mark, _, ..] and is_heading_mark(mark) {
    blocks.push(:heading(words[1..].join(" ")))
  } else if names_a_chapter(text) {
    blocks.push(:heading(text))
  } else if is_chapter_title(first_row) {
    blocks.push(:heading(first_row.join(" ")))
    blocks.push(:paragraph(words[first_row.size..].join(" ")))
  } else if not words.is_empty() {
    blocks.push(:paragraph(text))
  }

  gathered.clear()
}

// "Chapter 7: Low Water" is one, but "Chapter 7 was her favourite, and" begins a sentence.
fn is_chapter_title(words: [Str]) -> Bool {
  names_a_chapter(words.join(" ")) and words.get(2)?.bytes.first() is not some('a'..='z')
}

fn is_heading_mark(word: Str) -> Bool {
  not word.is_empty() and word.bytes.all(byte => byte == '#')
}

// In print, one that ends in a full stop is more likely the end of a paragraph.
pub fn is_chapter_line(text: Str) -> Bool { names_a_chapter(text) and not text.ends_with(".") }

// "Chapter 7" and "CHAPTER IV" do, but "Chapter and verse" doesn't.
fn names_a_chapter(text: Str) -> Bool {
  (first, some(rest)) = text.cut(' ') else return false
  first is "Chapter" | "CHAPTER"
    and text.size <= longest_heading
    and rest.bytes.first() is some('0'..='9' | 'A'..='Z')
}

expect blocks_of("# One\nIt  was\r\nlate.\r\n\r\nCHAPTER II\n\nChapter and verse.") == [
  :heading("One"), :paragraph("It was late."), :heading("CHAPTER II"),
  :paragraph("Chapter and verse."),
]

expect blocks_of("\nOne.\nTwo.\n\n") == [:paragraph("One."), :paragraph("Two.")]

expect blocks_of("She was\n#1 in\nclass.\n\n## Two")
  == [:paragraph("She was #1 in class."), :heading("Two")]

expect blocks_of(" \n ") == []
