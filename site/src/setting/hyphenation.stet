// Where an English word may be broken. These are a few cautious rules and not a dictionary, so they
// pass over many good breaks, and now and then allow a bad one.

const vowels = ascii_set("aeiouy")
const letters = ascii_set_where(byte => byte is 'a'..='z' | 'A'..='Z')

const prefixes: List<Str> = ["any", "counter", "every", "inter", "over", "some", "under"]

// A word may always be broken before one of these, or before its plural.
const endings: List<Str> = [
  "able", "ful", "fully", "hood", "house", "keeper", "less", "light", "man", "master", "men",
  "ment", "ness", "room", "ship", "side", "sion", "stone", "tion", "tious", "ture", "ward", "way",
  "yard",
]

// These stay with the consonant before them, as in "walk-ing" and "strange-ly".
const inflections: List<Str> = [
  "e", "ed", "ely", "en", "ened", "er", "ered", "ern", "es", "est", "ing", "y",
]

// Each of these pairs makes one sound, or begins a syllable.
const blends: List<Str> = [
  "bl", "br", "ch", "cl", "cr", "dr", "fl", "fr", "gl", "gr", "ph", "pl", "pr", "sh", "th", "tr",
  "wh",
]

const unbreakable: List<Str> = ["ck", "dg", "dl", "gh", "gn", "kl", "ng", "tl"]

// Splits a word at each place where it may be broken. Punctuation stays with its syllable, and a
// word that has a capital is left whole, since it may be a name.
pub fn syllables(word: Str) -> List<Text> {
  start = word.bytes.find_in(letters) else return [word]
  core = word[start..word.bytes.skip(start, letters)]
  if core.bytes.any(byte => byte is 'A'..='Z') { return [word] }

  var parts = List<Text>(), from = 0
  for at in 2..core.size - 2 {
    if start + at - from >= 2 and may_break(core[..at], core[at..]) {
      parts.push(word[from..start + at])
      from = start + at
    }
  }

  parts.push(word[from..])
  parts
}

fn may_break(head: Str, tail: Str) -> Bool {
  if head.bytes.find_in(vowels) is none { return false }
  if is_one_of(endings, tail) or (prefixes.has(head) and tail.size > 3) { return true }
  if is_one_of(["ing"], tail) { return stands_before_ing(head) }

  // A break that's close to an ending would cut into it, as "lam-plight" does.
  if is_one_of(endings, tail[1..]) or is_one_of(endings, "{head[head.size - 1..]}{tail}") {
    return false
  }

  parts_consonants(head, tail)
}

fn is_one_of(words: [Str], text: Str) -> Bool {
  words.has(text) or (text.strip_suffix("s") is some(singular) and words.has(singular))
}

// It's "walk-ing" and "tell-ing", but not "runn-ing", "trembl-ing" or "someth-ing".
fn stands_before_ing(head: Str) -> Bool {
  (before, last) = (head[head.size - 2], head[head.size - 1])
  if before == last { return is_doubled_in_stems(last) }
  not head.ends_with("th") and (last != 'l' or vowels.has(before))
}

fn is_doubled_in_stems(letter: u8) -> Bool { letter is 'l' | 's' | 'f' | 'z' }

// Whether this is between two consonants that end one syllable and begin the next, as in "har-bour"
// and "hun-dred".
fn parts_consonants(head: Str, tail: Str) -> Bool {
  (last, next) = (head[head.size - 1], tail[0])
  pair = "{Char(last)}{Char(next)}"
  if not vowels.has(head[head.size - 2]) or vowels.has(last) or vowels.has(next) { return false }
  if last == 'w' or blends.has(pair) or unbreakable.has(pair) { return false }

  rest = if blends.has(tail[..2]) { tail[2..] } else { tail[1..] }
  if not vowels.has(rest[0]) { return false }
  if tail[1] is 'l' | 'r' or not is_one_of(inflections, rest) { return true }
  last == next and not is_doubled_in_stems(last) and rest != "ed" and rest != "es"
}
