# Reviews

## 2027-01-09, of 99dd569

**Tried,** through page tests that aren't committed, some of them in Chromium:

- Imitated `pdftotext` files of 60 to 400 pages, with front matter, running heads, an index, endnotes and
  up to 1° of skew, against the loose and stranded lines that were put into them. Without an index or
  endnotes those were right, but for one loose line that was missed at 1°.
- 12,000 random CSVs, which were read, numbered, compared and reset. None panicked, and every page was on
  its proper side.
- Revises that change one thing, indents at either side of half an em, keys pressed in dialogs, full
  storage, odd texts, a phone's width, and a 4 MB text of one paragraph (23 s to open, tick and compare).
- No real `pdftotext` or Tesseract file, since neither program was at hand.

I found no bug in page numbers or in the half-em rule.

The cases below are CSVs with the columns `page,left,top,width,height,text`, opened with the usual
standards. The margins are at 0 and 225, a page's first line has top 100, and each next is 13 lower. Words
are 20 wide and 10 high, and a normal space is 2.5. These paragraphs repeat one word, and end in a short line
that begins at 0:

- Good: 9 words spread from 12 to 225, 10 from 0 to 225, and 7. It has no findings.
- Loose: 9 from 12 to 225, 9 from 0 to 225, and 8. It's Loose 225% on its second line.
- Bad: 8 from 12 to 225, 9 from 0 to 225, and 9. It's Loose 303% and Loose 225%.
- Filler: three paragraphs of "noon", each with 9 words from 12 to 225, and 8.

### Bugs, worst first

**1. An index hides the loose lines in the rest of the book, and endnotes invent them.** There's no notice.

- Input: page 1 has loose book and filler. Page 2 is an index in two columns: 8 lines, each with 3 words
  from 0 and 3 from 120, at normal spaces.
  - Right: Loose 225% at p. 1 line 2, as without page 2. README.md doesn't promise to check the index itself,
    but page 1 hasn't changed.
  - Seen: "Nothing needs resetting. Every line meets your standards."
- Input: open page 1 alone, and ask for book. The revise has bad book and filler, and the same index.
  - Right: Worse, and asked before.
  - Seen: Fixed, and the request is Done.
- Input: page 1 has good book and filler. Page 2 has notes: 8 lines of 6 words from 0, in type that's 16 wide
  and 8 high, with spaces of 2.
  - Right: no findings.
  - Seen: all four paragraphs on page 1 are Loose 206%.
- It happens at full size, once there's enough back matter. A book of 360 pages in 10 point, with about three
  paragraphs to a page, had 1,151 loose lines. With 18 pages of index in 8.5 point, 662 of them were missed,
  and with 20 pages, 823. With 40 pages of short notes, the text got 1,171 false ones. With 16 pages of index
  or 30 of notes, it was nearly right. A book of 60 pages lost three quarters of its findings to 6 pages of index.

**2. A revise that justifies a paragraph's last line is called Same, and left out of Needs a look.**

- Input: good book and filler, with a full stop after book's last word. In the revise, the 7 words of that
  last line are spread from 0 to 225.
  - Right: New, and in Needs a look. A pair is set alike only if each line has the same spacing, as Help
    says, and this line's spaces went from 100% to 568%.
  - Seen: Same, with 83 points for Loose 568%. Needs a look says "Nothing needs a look."
- Input: the same with loose book, ticked, and the second file opened as a book.
  - Right: the tick lapses, since the paragraph has been reset.
  - Seen: it's still ticked, with a new Loose 372% at line 3.
- Input: the first two files the other way round, with book asked for.
  - Right: Fixed, and the request is done.
  - Seen: Same and Carried over. Corrections asks the typesetter again, with "No findings by the present
    standards".

**3. A paragraph that ends in a reference to a chapter loses its widow, or gets a false one.**

- Input: page 1 has filler and the first two lines of good book. Page 2 has its last line, the two words
  "Chapter 7.)", as in "(see Chapter 7.)", and then filler.
  - Right: Widow at p. 2 line 1, as there is with "Section 7.)" or "Chapter 7.". The line goes on with a
    sentence, at the margin and in the text's type.
  - Seen: "Nothing needs resetting." It's the same with "7?", "7.”" and "7.3".
- Input: the same, with one more line of 10 words from 0 to 225 at the top of page 2.
  - Right: no findings.
  - Seen: Widow at p. 2 line 1, and the strip has a chapter called "Chapter 7.)".

**4. At a narrow measure, a long word is broken anywhere, with no hyphen.**

- Input: the text "so it is so it is so it is counterrevolutionaries came to the town at last", with
  **Typesetting** at 17 ems.
  - Right: the word is whole, or is broken at a syllable with a hyphen. It's about half a line wide.
  - Seen: line 1 ends in "counterrevolutionari", and line 2 begins with "es".

**5. The summary opens by itself.**

- Input: open a revise and its Summary. Drop another book on that dialog, and then open a revise of it.
  - Right: the list is shown, as for any revise.
  - Seen: the summary's dialog is open.

### Gaps for the owner to decide

README.md names each of these, or the rule that it follows from. I saw them all. Only the quotation in small
type gets a notice.

1. **Corrections can send the typesetter a misspelling.** With "pre-" at a line's end and "and post-war"
   after it, the download says to break the lines as shown, and shows "preand post-war". "Well-known" becomes
   "wellknown" if the book has it nowhere else. Should a closed-up word be pointed out?
2. **Tracking one line of a long paragraph isn't seen.** In a paragraph of 12 lines, one line's 9 words went
   from 20.7 wide to 20. It became Loose 225%, and the paragraph was Same and left out of Needs a look. So was
   one whose white moved from its last line to its first, and gained Loose 210%.
3. **A request can be Done while its loose line is still there.** If the paragraph is split, the first part is
   Fixed, and the loose part is New, without the request or its note. If the revise just lacks the page that
   has the loose line, the paragraph is Fixed too.
4. **Quotations go unchecked.** One that's indented on both sides had no findings at 300%. One in small type at
   the foot of a page was left out as footnotes.
5. **One paragraph can be listed twice,** which SPEC.md rules out, if a sentence ends just before a picture, or
   with a line of a hanging indent.
6. **Two paragraphs can be read as one,** if the first ends in a letter within 0.7 em of the margin. Its last
   line, half an em short but widely spaced, was then called Loose 343%.
7. **A line that sticks out** by 1.5 ems isn't reported, and "[5]" in the margin makes its line Loose 400%.
8. **Typesetting isn't remembered.** After a reload, a text is set the usual way, and its ticks seem to be lost.

These are still as an earlier ticket settled them: dot leaders give rivers and loose lines, missing pages give
a false widow and orphan, and four hyphens across a page turn aren't a stack.

## 2027-01-09, of 6ea47cd

The code is the same as above, so this looks elsewhere, and doesn't repeat those bugs.

**Tried,** on the released page in Chromium, with dropped files and real keys and clicks:

- Generated TSVs of 400 to 690 pages, against the loose and stranded lines that were put into them. Those were
  all right for plain prose, at a narrow measure, and with punctuation hung in either margin or both.
- Asking for all 370 entries of a 402-page book, and comparing each trial in the download with the print.
- Files joined end to end, a byte order mark, other line ends, and the page's own example as a revise.
- Two tabs that mark and change standards in turn, and 1,800 random scrolls, drags, clicks, keys and files.
  No mark or standard was lost between the tabs, and nothing panicked.
- A text of 1,957 pages at the strictest limits for loose lines and rivers. Its revise took under 4 s, and
  nothing else took 2.
- Still no real `pdftotext` or Tesseract file, so the stamp and the speck below are imitated.

The cases use the files and paragraphs of the review above.

### Bugs, worst first

**1. A stamp across the page puts findings on the wrong line, and lists a paragraph twice.** SPEC.md rules out
both, README.md gives no such limit, and there's no notice. It needs the stamp's middle to fall between two lines.

- Input: bad book and filler, and the word "PROOF" with left 50, top 91, width 125 and height 40.
  - Right: 9 lines, and one entry of 45 points, loose at lines 1 and 2, as without the stamp.
  - Seen: 10 lines, and two entries, loose at lines 1 and 3. It's the same with a scan's speck in its place: a
    "." that's 1 by 1, with left 100 and top 111.
- Input: open loose book and filler, and ask for book. The revise is the same, with that stamp.
  - Right: Same, and asked before.
  - Seen: Fixed, and the request is Done. The loose line is New, at line 3.
- With a stamp in the middle of each of 402 pages, 190 of the 368 loose and stranded lines were given a line too
  far down. "UNCORRECTED PROOF" set sideways in the margin of 501 pages gave 642 misplaced or false ones.

**2. Two TSVs that are joined end to end are printed over each other, with no notice.** That's what joining
the files of a book's front matter and text gives, since each counts its pages from 1.

- Input: a TSV with `pdftotext`'s columns, whose page 1 has loose book and filler. After it, with its own header
  row, comes another whose page 1 has good pony and filler.
  - Right: it's refused, as the same two are in CSV, or else both pages are checked.
  - Seen: one page, and "Nothing needs resetting. Every line meets your standards."
- With 12 pages joined to 390, the book had 390, and the first 12 were garbled. With two halves, it had 24
  loose lines in place of 212.

**3. A trial resetting puts a space into the author's text,** and Corrections sends that to the typesetter.
README.md says that a trial has the same words, and only names a lost hyphen as a limit.

- Input: loose book and filler, where line 2 ends in "example.org/" and line 3 begins with "tides", each still
  20 wide. Ask for book.
  - Right: "example.org/tides", whole or broken where it was.
  - Seen: "Break the lines as shown", with "example.org/ tides" inside a line.
- Likewise "and/" and "or" give "and/ or", and a line that begins with "—book" gives "book —book".

**4. A trial can claim to cure a paragraph by setting it just as it's printed.**

- Input: loose book and filler, but the 9 words of line 2 are 20.53 wide, and the last line is the one word
  "bookshelves", 50 wide. It's Loose 201%. Try resetting it, or ask for it.
  - Right: some tracking, or no better setting. The same words in the same measure have the same spaces.
  - Seen: the same three lines with no tracking, at 199% and with "No faults". The advice is "Break the lines
    as shown", so a typesetter who follows it changes nothing.
- That was so for 2 of the 249 trials in the 402-page book.
- A trial's percentages can be out by far more. Take loose book, good pony and filler, and book's trial has its
  second line at 110%, of a true 111%. If pony's second line begins with a quotation mark that hangs 4.44 into
  the margin, that same line of the trial is given as 129%.

**5. In a text, a soft hyphen takes up half an em, although it doesn't show.** E-books and web pages have them.

- Input: the text "the harbourmaster", with U+00AD after "har", "bour" and "mas".
  - Right: the word is 5.8 ems wide, as it is without them.
  - Seen: it's stretched to 7.3. A combining accent is given half an em too.
- A text of 402 pages had 411 loose lines. With a soft hyphen in each word of seven letters or more, it had 420
  pages and 1,678.

### Gaps for the owner to decide

I saw each of these, and none gets a notice.

1. **Closing up a hyphen can change a number.** "12-" and "15" reach the typesetter as "1215". It's the rule of
   gap 1 above, but nothing looks misspelt.
2. **A table heads the list.** Five rows of three words, across the measure, got 3,175 points, for Loose 3297%
   and rivers. A short last line with "□" at the right margin was Loose 2104%.
3. **Proofs that are exported as spreads** are read straight across the spine. README.md expects one column,
   but nothing warns her. The 402 pages became 201, with 592 rivers in place of 21.
4. **A hanging quotation mark can take the tick off another paragraph.** Tick loose book, above good pony. If
   the revise only gives pony a mark that hangs by half an em, book is Level and isn't ticked. At 0.444 em it's
   Same. README.md measures indents from the margin as it was found, but also says that a tick outlasts
   changes to the rest of the book.
