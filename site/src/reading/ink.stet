// Tesseract gives the box of a word's ink, in which "by" is twice as tall as "on". Footnotes and
// headings are known by the size of their type, so that's worked out from each word's letters.
import ./percentiles { percentile }
import ./word_table { Depth, WordBox }

// These are in ems, and are Times's.
const short_height = 0.45
const tall_height = 0.68
const tail_depth = 0.22

const short_letters = ascii_set("acegmnopqrsuvwxyz.,:;-")
const tails = ascii_set("gjpqyQ,;()[]")

// Ten pages or so are plenty to tell what kind of heights a file has.
const sample_size = 3000

// A file that gives the boxes of its type is left as it is.
pub fn with_heights_of_type(take boxes: List<WordBox>) -> List<WordBox> {
  if not measures_ink(boxes[..min(boxes.size, sample_size)]) { return boxes }
  for edit box in boxes {
    height = height_of(box) else continue
    size = height / ink_height(box.text)

    // The words of a line get the same middle, which is that of a tall letter.
    shift = size * (rise_of(box.text) - tall_height / 2.0 - 0.5)
    box.depth = match box.depth {
      :box(top, _) => Depth.box(top + shift, size)
      :line(number, top, _) => Depth.line(number, top.map(it => it + shift), size)
    }
  }

  boxes
}

fn height_of(box: WordBox) -> F64? {
  match box.depth {
    :box(_, height) => height
    :line(_, _, height) => height
  }
}

fn rise_of(text: Str) -> F64 {
  if text.bytes.all(byte => short_letters.has(byte)) { short_height } else { tall_height }
}

fn ink_height(text: Str) -> F64 {
  rise = rise_of(text)
  if text.bytes.any(byte => tails.has(byte)) { rise + tail_depth } else { rise }
}

// Whether most words like "on" are much less tall than a usual one like "the". A few lines may have
// none like "on", and then "the" is compared with "by".
fn measures_ink(boxes: [WordBox]) -> Bool {
  (short, tall) = (heights_like(boxes, short_height), heights_like(boxes, tall_height))
  if short.is_empty() {
    return are_lower(tall, heights_like(boxes, tall_height + tail_depth))
  }

  are_lower(short, tall)
}

fn are_lower(heights: [Int], others: [Int]) -> Bool {
  percentile(heights, 75) is some(low)
    and percentile(others, 50) is some(high)
    and 10 * low < 8 * high
}

// Only words in lower case are compared, since a capital may be a drop capital. The heights are in
// thousandths of the file's unit.
fn heights_like(boxes: [WordBox], ink: F64) -> List<Int> {
  boxes.filter_map(box => {
    height = try height_of(box)
    if ink_height(box.text) != ink or not box.text.bytes.all(byte => byte is 'a'..='z') {
      return none
    }

    (height * 1000.0).to_int()
  })
}
