# Reviews

## 2027-01-09, of 99dd569

**Tried,** through page tests that aren't committed, some of them in Chromium:

- Imitated `pdftotext` files of 60 to 400 pages, with front matter, running heads, an index, endnotes and
  up to 1° of skew, against the loose and stranded lines that were put into them. Without an index or
  endnotes those were right, but for one loose line that was missed at 1°.
- 12,000 random CSVs, which were read, numbered, compared and reset. None panicked, and every page was on
  its proper side.
- Revises that change one thing, indents at either side of half an em, keys pressed in dialogs, full
  storage, odd texts, a phone's width, and a 4 MB text of one paragraph (23 s to open, tick and compare).
- No real `pdftotext` or Tesseract file, since neither program was at hand.

I found no bug in page numbers or in the half-em rule.

The cases below are CSVs with the columns `page,left,top,width,height,text`, opened with the usual
standards. The margins are at 0 and 225, a page's first line has top 100, and each next is 13 lower. Words
are 20 wide and 10 high, and a normal space is 2.5. These paragraphs repeat one word, and end in a short line
that begins at 0:

- Good: 9 words spread from 12 to 225, 10 from 0 to 225, and 7. It has no findings.
- Loose: 9 from 12 to 225, 9 from 0 to 225, and 8. It's Loose 225% on its second line.
- Bad: 8 from 12 to 225, 9 from 0 to 225, and 9. It's Loose 303% and Loose 225%.
- Filler: three paragraphs of "noon", each with 9 words from 12 to 225, and 8.

### Bugs, worst first

**1. An index hides the loose lines in the rest of the book, and endnotes invent them.** There's no notice.

- Input: page 1 has loose book and filler. Page 2 is an index in two columns: 8 lines, each with 3 words
  from 0 and 3 from 120, at normal spaces.
  - Right: Loose 225% at p. 1 line 2, as without page 2. README.md doesn't promise to check the index itself,
    but page 1 hasn't changed.
  - Seen: "Nothing needs resetting. Every line meets your standards."
- Input: open page 1 alone, and ask for book. The revise has bad book and filler, and the same index.
  - Right: Worse, and asked before.
  - Seen: Fixed, and the request is Done.
- Input: page 1 has good book and filler. Page 2 has notes: 8 lines of 6 words from 0, in type that's 16 wide
  and 8 high, with spaces of 2.
  - Right: no findings.
  - Seen: all four paragraphs on page 1 are Loose 206%.
- It happens at full size, once there's enough back matter. A book of 360 pages in 10 point, with about three
  paragraphs to a page, had 1,151 loose lines. With 18 pages of index in 8.5 point, 662 of them were missed,
  and with 20 pages, 823. With 40 pages of short notes, the text got 1,171 false ones. With 16 pages of index
  or 30 of notes, it was nearly right. A book of 60 pages lost three quarters of its findings to 6 pages of index.

**2. A revise that justifies a paragraph's last line is called Same, and left out of Needs a look.**

- Input: good book and filler, with a full stop after book's last word. In the revise, the 7 words of that
  last line are spread from 0 to 225.
  - Right: New, and in Needs a look. A pair is set alike only if each line has the same spacing, as Help
    says, and this line's spaces went from 100% to 568%.
  - Seen: Same, with 83 points for Loose 568%. Needs a look says "Nothing needs a look."
- Input: the same with loose book, ticked, and the second file opened as a book.
  - Right: the tick lapses, since the paragraph has been reset.
  - Seen: it's still ticked, with a new Loose 372% at line 3.
- Input: the first two files the other way round, with book asked for.
  - Right: Fixed, and the request is done.
  - Seen: Same and Carried over. Corrections asks the typesetter again, with "No findings by the present
    standards".

**3. A paragraph that ends in a reference to a chapter loses its widow, or gets a false one.**

- Input: page 1 has filler and the first two lines of good book. Page 2 has its last line, the two words
  "Chapter 7.)", as in "(see Chapter 7.)", and then filler.
  - Right: Widow at p. 2 line 1, as there is with "Section 7.)" or "Chapter 7.". The line goes on with a
    sentence, at the margin and in the text's type.
  - Seen: "Nothing needs resetting." It's the same with "7?", "7.”" and "7.3".
- Input: the same, with one more line of 10 words from 0 to 225 at the top of page 2.
  - Right: no findings.
  - Seen: Widow at p. 2 line 1, and the strip has a chapter called "Chapter 7.)".

**4. At a narrow measure, a long word is broken anywhere, with no hyphen.**

- Input: the text "so it is so it is so it is counterrevolutionaries came to the town at last", with
  **Typesetting** at 17 ems.
  - Right: the word is whole, or is broken at a syllable with a hyphen. It's about half a line wide.
  - Seen: line 1 ends in "counterrevolutionari", and line 2 begins with "es".

**5. The summary opens by itself.**

- Input: open a revise and its Summary. Drop another book on that dialog, and then open a revise of it.
  - Right: the list is shown, as for any revise.
  - Seen: the summary's dialog is open.

### Gaps for the owner to decide

README.md names each of these, or the rule that it follows from. I saw them all. Only the quotation in small
type gets a notice.

1. **Corrections can send the typesetter a misspelling.** With "pre-" at a line's end and "and post-war"
   after it, the download says to break the lines as shown, and shows "preand post-war". "Well-known" becomes
   "wellknown" if the book has it nowhere else. Should a closed-up word be pointed out?
2. **Tracking one line of a long paragraph isn't seen.** In a paragraph of 12 lines, one line's 9 words went
   from 20.7 wide to 20. It became Loose 225%, and the paragraph was Same and left out of Needs a look. So was
   one whose white moved from its last line to its first, and gained Loose 210%.
3. **A request can be Done while its loose line is still there.** If the paragraph is split, the first part is
   Fixed, and the loose part is New, without the request or its note. If the revise just lacks the page that
   has the loose line, the paragraph is Fixed too.
4. **Quotations go unchecked.** One that's indented on both sides had no findings at 300%. One in small type at
   the foot of a page was left out as footnotes.
5. **One paragraph can be listed twice,** which SPEC.md rules out, if a sentence ends just before a picture, or
   with a line of a hanging indent.
6. **Two paragraphs can be read as one,** if the first ends in a letter within 0.7 em of the margin. Its last
   line, half an em short but widely spaced, was then called Loose 343%.
7. **A line that sticks out** by 1.5 ems isn't reported, and "[5]" in the margin makes its line Loose 400%.
8. **Typesetting isn't remembered.** After a reload, a text is set the usual way, and its ticks seem to be lost.

These are still as an earlier ticket settled them: dot leaders give rivers and loose lines, missing pages give
a false widow and orphan, and four hyphens across a page turn aren't a stack.
