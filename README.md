# Every Line of the Book

This is a web page for someone who has to check a typeset book. It finds loose lines, stacked hyphens,
stranded lines and rivers of white, and ranks the paragraphs that are most worth resetting. It draws the
spacing of every line as one strip, which zooms from chapters, through facing pages, down to single word
gaps. It writes up your corrections for the typesetter, and when the revised proofs come back, it tells you
what was fixed and what needs another look.

It all runs in the browser, and nothing is sent anywhere. It's written in Stet, whose pages are experimental,
and it has only been tried in Chromium.

## Checking a book

Start the page with this command, which needs Node 22.15 or later, and go to http://127.0.0.1:8080.

    stet run --watch

The page opens on a sample novel of 405 pages, which it writes from shuffled phrases and sets itself. The
steps below use the two small files in example/. For a book of your own, `pdftotext -tsv proofs.pdf` makes
the file to open.

**1. Open the proofs.** Press **Open a book** and choose example/proofs.csv, or drop that file on the page.
It has a row for each word, which says where the word is printed. The page reads 2 pages and 23 lines, and
lists three paragraphs, with the worst first.

| Rank | Paragraph | Points | Findings |
|-|-|-|-|
| 1 | At ten the harbourmaster looked in to | 38 | Loose, 340% at p. 1, line 12 |
| 2 | It rained all through the afternoon, | 26 | Loose, 204% at p. 1, line 16, and 232% at line 17 |
| 3 | The clerk stayed where he was. He | 10 | Orphan at p. 1, line 20 |

The first has a line whose spaces are 3.4 times as wide as a normal one. The third has its first line alone
at the foot of a page.

**2. Decide about each paragraph.** Choose one in the list to see it on its page. **Try resetting it** then
looks for better line breaks and tracking. Press **Ask** on the first two to have them reset, and give the
first the note "Please close up line 12." Tick the third to let it stand.

**3. Send the corrections.** Press **Corrections**, and then **Download as text**. The file is for the
typesetter, and begins like this.

    Corrections to proofs

    p. 1, line 10: At ten the harbourmaster looked in to
      Loose, 340% at p. 1, line 12
      Note: Please close up line 12.
      Track it in by 5/1000 em, and break the lines as shown. It has as many lines as before, so nothing after it moves.
        At ten the harbourmaster looked in to
        ask whether anything had been heard of
        the schooner. The clerk said that nothing
        had, and went on with his sums.

**4. Check the revise.** With the proofs still open, press **Open revised proofs** and choose
example/revise.csv. The typesetter has reset the first paragraph, and missed the second. So the first has left
the list, the second is "Same" and "Asked before", and the third is "Same" and still ticked. **Needs a look**
narrows the list to the second. **Summary** shows the first as "Fixed", and says "2 requests: 1 done, 0 not
found, 1 carried over."

## What's proved, and what's only tested

The proofs are about the book as it was read. Finding its lines, paragraphs, margins and normal space is only
tested. If one of those is wrong, a fault can be missed or made up, although every rule here holds. Nothing is
proved about what's drawn, or about a call that panics, as one would if a number overflowed.

### Proved

These hold for the findings in every book, by any standards.

- **A river passes only through overlapping gaps on consecutive lines of one page,** and of one paragraph.
- **A paragraph's short last line is never called loose.** A last line that reaches the margin can be.
- **Every finding gives the exact page and line** that the book has for it, and no two lines have the same
  ones. That lines are added to a book in order is checked on every call.
- **Each paragraph appears only once in the ranked list,** with all of its findings that aren't hidden. The
  list goes down by points, and paragraphs that tie are in the order of the book.
- Every finding is real. A loose line is over the limit, and is given with its true stretch, to the nearest
  percent. A stack or a river has as many lines as the standard asks. A stack is counted whole, and each gap
  of a river shares half a space with the next. A widow or an orphan is its paragraph's only line on that
  page, captions aside.
- No loose line, widow or orphan is missed, nor any stack of hyphens within a paragraph and a page. Wherever a
  river meets the standard, one is reported that runs down all of its lines.
- No fault is given twice. Two stacks never have a line in common, nor two rivers a gap. The findings come in
  the order of the book.
- A line ends in a hyphen if its last word ends in a plain, a typographer's or a soft one, unless that stands
  alone or is a typewriter's dash.
- A fault gets the points that the help gives, which are at least 10, and a paragraph gets their sum.
- A line that's taken for a contents entry has no stretch, and is in no finding, not even a river. That it's a
  paragraph by itself is checked on every call.
- A line that's taken for a caption has no stretch or finding, and no river or stack crosses what's taken for a
  picture.

These hold for page numbers, files, trials and ticks.

- **With no numbering, a page's name is just the file's number.** Otherwise its number counts on from the
  nearest one given at or before it. Two pages that have lines and the same number are told apart by the
  file's page. Odd numbers are on the right, and a page only ever faces its neighbor in the file. Reading what
  you type, writing roman and wording a place are only tested.
- Joining a line's boxes leaves a twelfth of an em or more between its words.
- The page numbers that are worked out for a joined TSV give no page to two parts, and a part keeps its own
  unless one was taken. Finding the parts, how far one is moved, and that each keeps all of its lines are only
  tested.
- A trial resetting that's offered has fewer points than the printed paragraph and no more lines, and those
  keep their places. The paragraph that's tried has all of its lines and none of a caption's.
- If a line's indent, or all the white between its words, changes by half an em or more, the paragraph isn't
  set alike. In a file that's opened as a book, its tick or request then lapses, unless an
  [earlier build](#what-earlier-builds-saved) saved that. This is proved where the paragraph's widest line
  measures the same in both. Two files often differ a little in that, since each has its own estimate of the
  em, and allowing for it is only tested.

These hold for any proofs and their revise.

- **No paragraph has two partners or two verdicts,** and none is left out of the comparison. That a paragraph
  is taken as a partner only once is checked on every call. Which partner it gets is only tested.
- **A tick that's carried over never covers a fault that the earlier proofs didn't have,** even if the
  standards are changed later. It's carried if the pair is set alike and each fault was there before, and not
  otherwise. A fault that has got worse on the same lines counts as there before. A file that's opened as a
  book has no such check, so a tick that lasts there can cover a new fault.
- **No request is lost.** Each that the earlier proofs have is done, not found or carried over. One that's
  carried keeps its note. It's put on the paragraph's partner, unless you have already set or cleared
  something there, which is left as it is.
- A paragraph gets the first verdict that fits its faults and points. It has no verdict only if it has no
  findings in either proofs. It's never called Fixed or Better unless it's in the revise, with no findings or
  fewer points.
- **Needs a look never leaves out an unticked entry that has a new fault.** It has any other just if that's
  asked for, or neither ticked nor Same.

Those last four are proved for one paragraph at a time, given its faults and whether it's set alike. Listing
its faults and judging that it's set alike are only tested. It's also only tested that carrying one tick or
request disturbs no other, and that the earlier proofs keep theirs.

### Only tested

**No file from the real `pdftotext` or Tesseract has been tried.** The tests imitate them, and the imitated
scans are straight and have no misread words.

- **Making the book** is only tested, whether it's set from a text or read from a file. Tests draw whole books,
  short ones and parts of them, with running heads, folios, chapter openings, section breaks and facing
  margins, in many sizes, measures and leadings. They write them as TSVs, and compare every line's place,
  paragraph and words with what was printed. They compare its stretch too, where the file has enough short
  lines to show the normal space. Some have justified last lines, a line that sticks out, or words that are
  cut into several boxes.
- Tests draw drop capitals, hanging indents, footnotes and contents entries in many shapes, and compare every
  line's place, paragraph and stretch with what was printed. That includes a short line beside a drop capital.
- Tests draw quotations, and compare the normal space with that of the same book without their justified
  lines. They draw an index and endnotes after a text, and compare every line's stretch with what was printed.
- Tests add stray marks, running heads, folios and numbers in the margins to drawn books, and expect the very
  same book to be read.
- Tests draw paragraphs that run past pictures and captions. They expect each to be listed once, with just the
  findings that a reader would see.
- A slow search checks that two rivers which run side by side are both given, each by its longest course.
- Tests check that a trial resetting has the same words and fits the measure, and that one is usually found.
  Its spaces and hyphens are compared with the author's for a text that the page has set itself, and for words
  that a file breaks at a hyphen, a slash or a dash.
- **Numbering changes no fault, points, rank, tick, request or verdict.** The rules for those are never given
  the numbering, and a page test compares all of them under several. Others read back the printed numbers in
  each view and download, and what a revise starts with.
- Tests check that a tick or a request stays just as long as its paragraph does, and that each form which an
  earlier build saved still opens.
- Pairing is compared with a slow search. Tests also draw books that are only scaled and moved, and expect
  them to be the Same throughout.
- For carrying over as a whole, tests draw page depths, spaces and two sets of standards, and compare each tick
  with both books' findings. Others draw sessions of opening, ticking, asking and comparing four proofs.
- A test checks that comparing changes no finding or rank in a book of 400 pages. Timed by hand in Chromium, a
  revise of that length opens in one to two seconds, and one of 47 MB in about nine.
- All that's drawn is only tested, and so is the page's handing the right book and standards to the rules.
  Page tests read back the list, the table, the strip and the pages for a small book whose answers were worked
  out by hand, and the list for a TSV. Others read back the corrections, the verdicts and the summary, and one
  follows the example above.

The rest of this page gives the rules in detail, each with its limits.

## Findings

**A line's stretch** is its average space, as a percentage of the normal one.

**Standards** sets what counts as a fault. By default a line is loose above 200%, a stack is 3 hyphens on one
page, and a river is 5 lines whose gaps share half a space. **Help** gives the points for each fault, and the
keys. **All findings** has them in a table, to download as a CSV.

- Hyphens on both sides of a page turn aren't added up.
- Of rivers that fork or meet, only the longest course is given.

**Lines are counted** from the top of the page, with headings and captions but without
[what's left out](#whats-left-out).

## Moving about

Scroll or pinch on the strip to zoom, drag to move, and click to look closer.

- Where "Chapter 12" doesn't fit on the strip, the label is "12", and where that doesn't fit, it's blank. The
  fit is estimated, with a little to spare. Other titles are just cut short.
- **Go to page** opens a page's spread, and brings that page into view. On a phone, where the right-hand page
  is under the left, a tap on the strip or the overview only opens the spread.

## Page numbers

**Page numbers** calls pages by their printed numbers, which are never read off the pages. Pick a page of the
file, and give its number, in digits from 1 to 9,999 or in lower-case roman. The pages after it count on in
the same style, blank ones included, until the next that's numbered. Pages before the first keep the file's
numbers.

Printed numbers are used wherever a page is named. Odd ones are on the right, and a page with no partner faces
a blank. Whatever is in the order of the book stays so, as does **All findings** when it's sorted by page. Its
last column is the file's page.

- Two pages can have the same number, as they do if the front matter is left unnumbered. If both have lines, a
  place on either is given as "p. 5, line 2 (file page 17)", so that it's still exact. **Go to page** opens
  the first that you have numbered, and the next if the number is entered again.
- Any page can be picked, up to the last that has lines. A roman number has to be in its usual form, so the
  highest is mmmcmxcix. The counting goes on past that, and past 9,999.
- A revise that has no numbering of its own starts with a copy of the earlier proofs', which is then its own.
  If you remove all of its numbers, that stands too. A copied number that's past its last page is kept.
- The earlier proofs' places, in the summary and the earlier setting, go by their own numbering.

## Ticks, requests and corrections

**A tick** lets a paragraph stand, and **a request** asks for it to be reset, with a note of up to 200
characters. Choosing one clears the other. Either lapses if any line of its paragraph is moved, or if the
paragraph is no longer set alike. It outlasts changes to the rest of the book.

Two settings of a paragraph are **set alike** if their lines have the same words, the words take the same
share of the lines to one part in 300, and no line's indent has changed by half an em or more. Nor may the
white between the words of any one line have changed by that much in all, the last line included.

- So a smaller change isn't seen, and nor is white that's only moved from one gap of a line to another.
- An indent is measured from the page's margin, as that was found, to the line's first word. So a quotation
  mark that comes to hang by half an em, and moves that margin, takes the ticks off the page's other
  paragraphs.

**Corrections** has the requests in the order of the book, to withdraw or to download as plain text. Each has
all of its findings by the present standards, hidden or not, and any better trial resetting.

**A trial resetting** is shown beside the printed paragraph, and doesn't change the proofs. None is offered for
a paragraph that has over 150 lines, a drop capital, or an indent on any line but its first. That rules out
one that has two lines beside another's drop capital.

- A trial's measure can be a shade narrower than the print's. So it can claim to cure a line that's just over
  the limit with the very same breaks. If a quotation mark hangs into the margin, a trial's percentages on
  that page can be out by a sixth.
- A word that a file broke keeps its hyphen if the book prints the same compound within a line anywhere,
  whatever its capitals and the punctuation around it. Footnotes and running heads count. Otherwise it's
  closed up, with no warning. So a compound that's printed only once, or only in the plural or with a note's
  number, can lose its hyphen. "Pre-" and "and" become "Preand", and "12-" and "15" become "1215".
- Where a file's line ends or begins with a slash or an em dash that's attached to a word, a trial has no space
  at that break, and may break there again with no hyphen. One that stands alone keeps its spaces. So a space
  that the author did put there is lost, as in "and/ or", and an address that was broken anywhere else gains
  one. A text that the page sets itself always keeps the author's spaces.
- A trial breaks words just as [a plain text](#plain-text) has them broken.

## Checking a revise

The revise becomes the book, and is compared with the one that was open, as it then stood. That lasts until
another book is opened, or the page is reloaded. Changing **Typesetting** makes another revise, which is
compared with the same earlier proofs.

- If another book is dropped on the **Summary**, that opens by itself with the next revise.

**Paragraphs are paired** by their letters and digits alone, captions aside. Identical ones are paired first,
then those with the same first 30 characters, and then those with the same last 30. Where several match, the
first goes with the first, and so on.

- A paragraph that's changed within 30 characters of both ends is Gone, and then New. So is one of 30 or fewer
  that's changed at all. A capital, an accent or a ligature is a change, and so is a scan's misreading.
- Of a paragraph that's split, only one part is paired, and the other is New. Of two that are joined, one is
  Gone. That's also so if they're only read that way, as when a page turn hides an indent.
- Where a paragraph is has no say. If one of several identical ones is added or cut, those after it get their
  neighbors' partners. Unrelated paragraphs that begin or end alike can be paired, and so can any that have no
  letters or digits.

**Two faults are the same** if they're of one kind, on the same lines of the paragraph. So one that has only
got worse there isn't new, and nor is a second river down the same lines.

**Verdicts** follow the present standards, and count hidden faults too. Each pair or unpaired paragraph that
has findings in either proofs gets the first that fits:

1. **Same:** it's set alike, and either has the same faults, or pages and pictures break it at the same lines.
   A page turn where there was a picture is another break, since it can strand a line.
2. **Gone:** it's only in the earlier proofs.
3. **Fixed:** it has no findings now.
4. **New:** it had no findings, or is only in the revise.
5. **Worse**, **Better** or **Level**, by its points.

**Needs a look** narrows the list to the entries that are asked for, and the unticked ones that aren't Same or
have a new fault, hidden or not.

**Carrying over** happens as the revise is opened, by the standards of that moment, and is remembered.

- A tick carries over if the pair is set alike, and each fault was there before. If other standards later show
  a fault that the earlier proofs didn't have by them, the tick is off for as long as they do.
- A request is done if its paragraph is Fixed, and not found if that has no partner, even if it has no findings
  to be Gone with. Any other carries over with its note, as "asked before". So a request can be done although
  its loose line is still there, if the paragraph is split or the revise lacks that line's page.
- Whatever was set or cleared on the revise itself stands, however the revise had been opened. What was only
  carried over is carried afresh by another comparison, wherever the earlier proofs have something set or
  cleared.
- Once two proofs have been compared, each keeps its own ticks and requests, even for a paragraph that hasn't
  moved.
- If the very same proofs come back, their requests are shown as asked before.

## What's remembered

The browser remembers the standards, the ticks and requests, and each set of proofs' numbering. Proofs are
known by all of their words and where those are, and not by the file's name. A book has to be opened again
after a reload.

- Changing **Typesetting** makes other proofs, and isn't remembered. After a reload it has to be set again,
  before a text's ticks come back.
- It's all kept in the browser's 5 MB, and is never cleared out. Ticking or asking for 600 paragraphs, and
  carrying them to a revise, takes about 250 kB. If there's no room, a notice says so.

### What earlier builds saved

All of it still opens, with these limits.

- The very oldest ticks know only where their paragraph's words were, so they hold just for the same file.
- A tick or a request that was saved before indents or white counted doesn't say what they were. So in a file
  that's opened as a book, it holds whatever they are, until its paragraph is ticked, asked for, cleared or
  compared.
- A file that was checked before stray marks were left out keeps its numbering, ticks and requests. A tick or a
  request can be lost if a mark had cut its paragraph in two, or been read as one of its words.

## Files that it opens

- A TSV of word positions, as written by `pdftotext -tsv` or Tesseract.
- A CSV with a row for each word, and the columns `page,line,left,width,text`, in any unit. It may have `top`
  and `height` as well as `line`, or in its place.
- Plain text, which it sets itself.

It refuses a table over 50 MB, a text over 4 MB, and a page of over 400 lines or a line of over 400 words.

**Notices** say how many parts of a file were renumbered, and then how many running heads, numbers in the
margins, stray marks and lines of footnotes were left out. Only the last three show, so a file that earns more
loses the first. A warning about the spacing isn't counted among them.

**A CSV that numbers its lines** keeps those numbers, even if it gave a drop capital a line to itself. It keeps
its heads and folios too. A skipped number counts as white space. For stray marks to be found, it has to give
every word's top, and a speck has to have a line number to itself.

**In a file without heights,** every line counts as the text's size. So footnotes, captions and endnotes are
taken for text, and a drop capital for a word.

### Joined TSVs

Several TSVs can be joined end to end, each with its header row, which begins another part. If a part uses a
page number that an earlier one has, the highest page so far is added to all of its page numbers. Other parts
keep their numbers.

- Blank pages count, if the part has a row for them. An earlier part has the numbers that it was given, so
  after two parts that count from 1, a third that goes on from the second's own numbers is moved up too.
- The parts are read as one book, so they have to be in one unit, and all from a PDF or all from scans.
- A header row has to begin a line. Parts that are joined without theirs are printed over each other, and CSVs
  that are joined with theirs are refused.
- A renumbered page has moved, so a tick or a request that was saved for it under its old number lapses.

### Plain text

A text is set in Times, and **Typesetting** changes how. Blank lines part its paragraphs. But each line is a
paragraph if it has none at all, or if over a tenth of its other lines have over 120 characters, not counting
spaces at their ends.

- So a text of short paragraphs needs blank lines between all of them or none, and one that's wrapped has to be
  wrapped at 120 or less.
- Hyphenation is a few cautious rules for English, and not a dictionary. A word that's over half as wide as the
  measure is broken anywhere, with no hyphen.
- A soft hyphen or a combining accent takes up half an em, although it doesn't show.

## How word positions are read

A file of word positions doesn't say what its words are part of, so that goes by simple rules. They expect one
justified column.

- Verse isn't checked. A table is checked as prose, and can head the list. So can a last line that has a sign
  at the right margin.
- Proofs that are exported as spreads are read straight across the spine, with no notice.

### Measurements

**The em** is estimated from how wide the book's words would be in Times.

**The text's size** is judged from the first 60 words of each page, and a quarter of those have to be in it.
**Small type** is no more than nine tenths of that size.

- Tesseract gives the height of a word's ink and not of its type, so the size is worked out from its letters,
  as if they were Times. In another alphabet, a line of short letters can pass for small type.

**A word in several boxes,** as one with a note's number may be, is joined up. Boxes are one word if they
overlap, or are less than a twelfth of an em apart.

**The margins** are found from the full lines of each page that has one, and the right one is up to a tenth of
an em inside them. Any other page takes those of its side of the spine.

- A side that has no full line takes the other side's, unless one of its pages goes on with a sentence from the
  page before.
- A quarter of the file's lines have to be on pages with a full line, to show the measure.
- A line that sticks out on the right has no say, if its page has three full lines for each such one. It isn't
  reported as a fault.

**The normal space** is taken from the short lines that aren't justified. If those have under 20 spaces, it's
taken from paragraphs' last lines alone, leaving out any that are plainly spaced out. If they have under 3,
it's guessed from the file's narrower gaps and is often too wide, and a warning says so.

- In a long scan it's right to a third of a pixel, so at 300 to the inch every stretch can be out by up to a
  thirtieth.
- A line has no say if it has a gap of over two ems, or is in small type. So an index and endnotes are counted
  and checked like the text, but leave its normal space alone. Notes in larger type keep their say, and so does
  an index in the text's size whose columns are no more than two ems apart.
- Small type is checked against the text's normal space, so its lines seem a little tighter than they are.
- An indented quotation's justified lines have no say. Such a line is indented along with the line before or
  after it. It ends where that one does, or else about as near to the right margin as it begins from the left,
  or nearer.
- A line like that keeps its say if its spaces are those of the other short lines, as in dialogue. In a scan,
  one whose spaces all come out a pixel off loses it.
- A quotation that has the paragraph indent and reaches the right margin can't be told from first lines. That
  only matters in a file whose normal space is guessed.

### What's left out

These four are left out, and the rest is read just as if the file had never had them. But a footnote, or a head
or a foot that doesn't repeat, still has a say in estimates such as the em.

**A stray mark,** such as a stamp or a scan's speck, is a word that's at least twice as tall as the text, has
two or more lines of text beside or behind it, and isn't a drop capital. So is one that would make a line by
itself between two lines at their usual spacing.

- A line is beside or behind a word if its middle is level with some part of it. So a stamp on a blank page, or
  in the white above a chapter, is still read as a line.
- A speck that's within about a third of a line of a line's middle is read as a word of that line. One that's
  above or below the text, or in white space, is read as any other word would be there.
- Lines are at their usual spacing if they're no more than a fifth further apart than the text's, and under
  half as far again as the lines around them. Several specks between them are all left out, unless two that
  have letters or digits are within two ems of each other.
- Anything else that fits the rule is left out too, such as a large chapter number beside two lines, or a large
  initial that isn't at the margin. A large letter that's stamped at the margin can pass for a drop capital.

**A running head** is one or two lines at the top of a page, no larger than the text, and set off from it by at
least a fifth of a line of extra white. Over half of the pages, and at least three, have to have such lines at
that height that repeat another page's words, numbers aside. A line that stands alone, above or below where the
pages have their text, is one even if it doesn't repeat. Feet and folios are found in the same ways.

- Heights are the same if they're within about half a line. Type counts as no larger if it's within a scan's
  pixel, or some 4%, and a scan may need a quarter of a line of white.
- Two lines have to repeat together. Once a head is left out, the rule is tried on what's under it, so that a
  printer's slug doesn't hide one.
- A heading in the text's own type can be taken for a head in a short file, or if most pages open with one such
  as "Chapter 7". A footnote that fits the rule is taken for a foot, as those of one line are if half of the
  pages have one below the depth of the text.
- A short file may have no full page to show where the text is. Then a line that stands alone is kept if it's
  in large type above the text, or is the text's size and is as wide as the rest or ends a sentence. So a large
  running head can be kept there.
- A single page loses a number at its foot, and a head that's in small type or stands over text that begins in
  mid-sentence. Any other head is counted as a line.
- A head that fits neither rule is taken for text. That's one of three lines, or one that doesn't repeat and
  has two lines or under two fifths of a line of white below it.

**A number in the margin** is one in digits that's half an em or more outside the margins of the justified
text, on either side.

- Some page has to have two justified lines, to show the margins. Punctuation that hangs into a margin on a
  quarter of the pages moves that margin by as much.
- A number with anything else in it, such as "5." or "[5]", is read as a word, and can make its line loose.
- A contents entry keeps its number even out there, if it's next to another entry or on a page with no
  justified text. That's unless the number is in line with those beside the justified text.

**Footnotes** are the lines in small type at the foot of a page, below white space under its text. They don't
end the paragraph above them.

- In larger type, they're taken for text.
- Anything else that fits the rule is left out too, and so isn't checked. That includes a quotation in small
  type that ends a page, and a caption under the last text on its page.
- A page that's all in small type is kept, unless its heading is at the margin and the size of the text. Type
  that's well over that size is taken for a heading, and small type under nothing but a heading is kept.

### Paragraphs and headings

**A paragraph** begins at a new indent, after a short line, or after white space that it doesn't run on past.
A line within 0.7 em of the margin counts as full. A line **breaks off** if it's full and ends in a letter, a
comma, a semicolon or a hyphen. An indented line carries on from one that breaks off, or from a full one that
has the same indent, unless that's the paragraph indent. So a paragraph that's indented all the way down, or
that has a hanging indent, is checked as one if it reaches the right margin.

- Such a paragraph is cut in two if a sentence ends with a line that's at the paragraph indent, or with a first
  line whose indent differs from the rest. Any paragraph that's read as two can be listed twice.
- Two paragraphs are read as one if the first ends in a letter within 0.7 em of the margin. Its last line can
  then be called loose.
- A quotation that stops short of the right margin isn't checked, since each of its lines is taken for a
  paragraph.
- A paragraph can run on past pages that the file lacks, and so have a false widow and orphan.

**A picture** shows only as white space. A paragraph runs on past white space or a caption if its line before
them breaks off, and the next line of text begins at the left margin. **A caption** is a run of lines in small
type, with white or the page's edge above and below. One that interrupts a paragraph is counted and drawn, but
has no findings, starts no chapter, and is no part of a trial resetting or a tick.

- So a paragraph is cut in two if a sentence ends just before the picture, or if it's indented after it. A
  picture that the text runs around isn't seen.
- The line before has to begin in the first third of the measure. The next line has to be in about the same
  size of type, and not a "Chapter" heading or a contents entry.
- A caption between paragraphs is read as text. A quotation in small type that fits the rule is a caption.

**A drop capital** is one letter, perhaps after an opening quotation mark, at the left margin and at least
twice as tall as the text beside it. It belongs to the top line beside it, and isn't counted as a line. The
white after it isn't a word space. A short line beside it ends its paragraph, and the next line begins another.

- One that's a picture isn't seen at all.
- If a paragraph's last line beside the capital is full, the next paragraph is listed with it. There a line
  that stops just short isn't full if it ends as a paragraph might, and has an indent after it.
- The capital is quoted as part of the next word, even where it's a word itself, such as "I".

**A heading** is a short line that says "Chapter", or that's at the top of a page and is centered, lowered or
in large type. Consecutive lines of the text's size that begin and end at the same places, to a fifth of an em,
are a quotation's and not a heading's, unless they say "Chapter". Lines aren't consecutive if there's white
between them, or a page turn after the end of a sentence.

- So a quotation can still start a chapter if it's in small type, or if its line at the top of the page is
  indented further than the next or is its only full one.
- A title in the text's size is missed if two of its lines are that close in length.
- A paragraph's last line that's just a reference to a chapter, as "Chapter 7.)" is, is taken for a heading.
  That can hide a widow, or make a false one.

**A contents entry** is a line that ends in a page number, in digits or lower-case roman, where the gap before
that number is over two ems and over twice each of the line's other gaps. It's counted and drawn, but it has no
stretch and no findings, and is a paragraph by itself.

- Any line in a file that fits the rule is one, such as a row of a table.
- Dot leaders don't make one, so rows of dots may be reported as rivers and loose lines.

## The code

    stet test           # runs the tests
    stet prove          # proves the claims
    stet release        # writes the site to site/dist

In site/src, rules/ has the book, its faults and its numbering, setting/ has the typesetter, reading/ makes a
book from a file, revising/ compares two books, and zoom/ lays one out along the strip. None of those has a var
or a view. state/ has the vars, and views/ draws them. older/ has all that's needed for what earlier builds
saved. To follow how a file is read, start at reading/proofs.stet, which runs the passes in order.

It uses Stet's look, dialogs, popovers, toasts, shortcuts, uploads, icons, data table, gestures and zoom
buttons. It leaves these parts:

- extra/zoomable's frame, which scales a picture both ways. The strip zooms along one axis, and is
  redrawn with more detail as it does, so it uses extra/gestures.
- extra/data_table for the ranked list and the corrections, whose order is fixed and whose entries each
  have several findings, and for the few page numbers that she has given. It's used for the table of all
  findings, and for the summary of a revise.
- extra/diff_view for a paragraph's earlier setting. It marks changed words, and can't show spacing.
- widgets/tabs for the zoom levels, which are shortcuts along one continuous zoom, and not panels.
- widgets/tooltips for the strip's readout, which follows the pointer across a single element.
- extra/panes, since the pages already take all the room that they can use, and the list goes below
  them on a phone.
