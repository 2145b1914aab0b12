fn hyphenated(text: Str) -> Text {
  text.words().list().map(word => syllables(word).join("-")).join(" ")
}

test "words are broken between consonants, and before endings" {
  broken =
    "har-bour hun-dred mer-chant let-ters lamp-light run-ning tell-ing some-thing con-ver-sa-tion"
  expect hyphenated(broken.replace("-", "")) == broken
}

test "a word isn't broken inside a sound, or before a silent ending" {
  whole = "walked stopped weather pocket through strangely houses"
  expect hyphenated(whole) == whole
}

test "names are left whole, and punctuation stays where it is" {
  expect hyphenated("Pellington “harbour,” 1847 naïveté") == "Pellington “har-bour,” 1847 naïveté"
}

test "no letter is lost or added" (word: Text) { expect syllables(word).join("") == word }
