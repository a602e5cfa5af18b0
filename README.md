# Stress marks above verse

Students type strong and weak marks above the lines of a poem. This command attaches the marks to
syllables, finds the meter closest to each reading, and prints feedback for each student and a class
copy that shows the disputed syllables. It can also judge the readings against the teacher's own key.

    stet build -o tmp/stress-marks
    tmp/stress-marks example/poem.txt example/meters.txt example/ann.txt example/ben.txt example/cy.txt

`--key FILE` names a key, such as example/key.txt. `--only feedback` or `--only class` prints one
part, and `--only scores`, which needs a key, prints a table for a gradebook instead.
`--lines 5-8`, or `--lines 5` for one, sets only some of the poem's lines. `--slip COLUMNS` sets how
far a mark may miss its syllable, which is 2 columns by default. It exits with 1 for a mistake in the
poem, the meters or the key, a file that's given twice, or a reading or key that's its own output, 2
for a wrong option or a file that it can't read, and 3 if output was lost. Mistakes within a
student's file go in their feedback.

## The files
All are UTF-8 text. In the first two, a row that starts with `#` is a comment.

**The poem** has hyphens between syllables, and a blank row between stanzas. An underscore joins two
words in one syllable, as in `Th'_ex-pense`. Leave out line numbers.

    Shall I com-pare thee to a sum-mer's day?

**The meters** are each followed by the variations that they allow, at `first`, `last`, `any` or a
foot's number. Lines that are separated by `;` take turns through each stanza.

    meter iambic pentameter: x/ | x/ | x/ | x/ | x/
      allow reversed foot: /x at first, 3
      allow feminine ending: x/x at last
    meter ballad meter: x/ | x/ | x/ | x/ ; x/ | x/ | x/

**A reading** is one student's file, typed in a fixed-width font, with a row of marks right above
each line. Strong is `/` or `'`, weak is `x` or `u`, and `|` separates feet. The line needs the
poem's letters, but its case, accents, spacing and punctuation are free. A row that's mostly other
symbols, such as dashes for the weak beats or `w s w s`, is reported and not counted. But one symbol
over and over, such as `* * *`, is taken for a divider. If the poem repeats a line, the student's
lines on each side of it decide which copy was meant. If they left those out, it's a guess, and the
feedback just names the line that was chosen.

      /    x| x  /  | x   x |x /  |x    /
    Shall I compare thee to a summer's day?

Marks above a misspelled line are reported and not counted. When a copy of a repeated line is chosen,
an unmarked row of text that's within two letters of a line (added, dropped or changed) holds that
line's place. That's a guess, with these limits:
- A row holds no place if it has three wrong letters, has no letters left, or now looks like a row of
  marks, as `U` for `Up` and `' want` for `'I want` do. The marks beside it may then go to another
  copy, and a loose quotation mark can stress the next line.
- A title, a name or a number that happens to be near a line can be taken for it. But it's passed over
  if the poem is whole without it, with one exception. Say that a poem opens with the same line twice,
  and a student types it unmarked, marked, and then nearly right. That's taken for a title and a typo,
  so the marks go to line 1.

A *word* is a piece between spaces that has a letter other than `x` or `u`, and also a second letter
or a quotation mark (`'`, `‘` or `’`). In a row that isn't a line of the poem, the first word and
everything after it are a *remark*, and nothing there is a mark. The marks before a remark are counted
if one of them is strong, and the student is told where the remark began. So a name such as `Xu Li`
is never counted, and nor is a title such as `'A Poison Tree'`. `x ' x '` and `x'x'` are marks, and
so is an opening quotation mark with a space after it.

Bars may be typed in the verse too, if it has a row of marks above it. With no such row, they aren't
read, in a reading or in the key, and nobody is told. Nor are they if the line has bars only where the
teacher's copy does, as for a pause. That's a guess too. A student who meant just such a bar loses it,
and one who adds another anywhere in the line has the pause counted as well. Bars in the row of marks
always count.

Slashes in the verse, as in `The sun / has set`, aren't counted. The student is told so if their line
has more of them than the teacher's.

If a file's first and last rows of marks are each right below a line of the poem, and the last has no
verse right below it, the marks seem to be below their lines. Then each row of them is reported and
none is counted, though the file is still a reading. Other files with marks below their lines aren't
noticed, and their marks go to the next line.

**The key** is typed and read as a reading is, with the same slip. In the key alone, `?` is a mark,
and means that either stress is right. A syllable that it leaves unmarked isn't judged. The key is
refused, with the reason, if it marks no syllable or if any of its marks wouldn't be counted.

## What it prints
The feedback sets the student's marks against the closest meter. A `.` is an unmarked syllable, and
a `+` is one that the meter has no beat for.

    you    /     x   x    /      x    x    x /      x     /
           Shall I   com- pare   thee to   a sum-   mer's day?
    meter  /     x | x    /    | x    /  | x /    | x     /
    - Foot 1 is an allowed variation: reversed first foot.
    - You heard "to" (syllable 6) as weak, where the meter is strong.

The closest meter has the fewest *departures*: stresses against the beat, extra syllables and
missing beats. The class copy names nobody, and brackets each syllable that was heard both ways.

    class     ?       ?   x    /    x    ?    x /    x     /
              [Shall] [I] com- pare thee [to] a sum- mer's day?
    strong    1       2   0    3    0    2    0 3    0     3
    weak      2       1   3    0    3    1    3 0    3     0
    unmarked  0       0   0    0    0    0    0 0    0     0

With a key, a student has *matched*, *differed* or left *unmarked* each syllable that the key marks.
In a line where the key has bars, each gap with a bar in just one of the two is a *difference in
bars*. Lines that the student skipped count too. The feedback opens with the totals, and each line
that it draws gets the key's row, if the key has marks or bars there, and notes on where they differ.

    Against the key: 19 of 20 matched, 1 differed, 0 unmarked, 8 differences in bars

The class copy gets the same rows, and lists the syllables where more readings differed than matched.
The scores have a row for each reading. `uncounted marks` is `yes` if the feedback tells of marks that
weren't counted, so that a low score may be a typing problem. Names are written as they were given, so
a spreadsheet may run one that starts with `=` as a formula.

    reading,matched,differed,unmarked,bar differences,closest meter,uncounted marks
    ann.txt,18,2,0,0,iambic pentameter,no

## Setting some of the lines
With `--lines`, the feedback, the class copy and the scores cover only the *set lines*. They're
numbered as in the feedback, both ends are included, and they keep their numbers. Students hand in
the whole poem or just the set lines, and the key may be either too.

Marks on other lines are left out without a note, and a stray mark or a remark there doesn't count as
an uncounted mark. But a whole row of marks that can't be used is reported wherever it is, and a key
that has one is refused. So is a key that marks no syllable in the set lines.

If a reading has no stress in the set lines, each row of marks that went to another line is reported
after all. That sets off the class copy's warning and `uncounted marks`.

    The marks in row 4 of your file weren't counted: they went to line 4, which wasn't set.

If the poem repeats a set line, a file that could be just the set lines is taken to be, unless it has
as many lines as the poem. Any one line of the poem may come before them unmarked, as a title. In any
other file, the lines on each side decide, and a tie goes to the copy that was set. That's a guess,
with these limits:
- A title that's a line, or nearly one, counts as one of the file's lines. So with all but one line
  set, it makes the file look whole.
- A second title of that kind, or one below the set lines, is taken for a line that was copied.
- A student who marks another copy of the set lines, after just one unmarked line, is taken to have
  marked the copy that was set.

## What's proved, and what's tested
The proofs don't rule out a crash. Indexes and arithmetic that aren't proved safe are checked at run
time. They also start from the files as they were read, and stop before anything is printed, so these
are only tested:
- Reading the poem's syllables and stanzas, the meters and the options.
- Telling rows of marks from other text, and which characters are marks.
- Giving each row of marks to the right line, and keeping it there. Where a poem repeats a line, this
  can go wrong without a warning, as the limits above say.
- Everything that's printed.

**Marks.** For a row of marks and the set line that it's given to, it's proved that:
- No mark is read from the row's first word, or from anything after it. Every mark before that is.
- A quotation mark is never a stress if its piece between spaces has a letter other than `x` or `u`.
- Each mark goes to at most one syllable, within the slip, and gives that syllable its stress, or
  the key's `?`. No two marks cross on the page.
- No other way that keeps those rules attaches more marks, or as many with less movement.
- Every other mark is kept as a *stray*, to be reported. No mark is lost, counted twice or made up.
- A `?` is a mark only in the key, and is never a stress.
- A mark is noted as moved just if it went to a syllable that it wasn't over.

Finding the columns of the marks and syllables is only tested. So are deciding what's a letter and
what else is a word, placing bars and breaking ties.

It's proved that a student is never told that their marks seem to be below, if each row of marks has
a row with letters right below it. Noticing the marks that are below is only tested.

It's proved that if a student's row of marks has a stress, then one of their stresses is counted, or
else a stray or a whole row is kept to be reported. That the reason is the right one is only tested.

**Meters and stresses.** For a reading and the teacher's meters, it's proved that:
- Every supplied meter is ranked under its own name, and no other is. The closer of two comes first.
- A meter is fitted to exactly the student's stresses, in every line that has any.
- A foot may take a variation just where the teacher declared it, and only if it has no departures
  from it.
- No other way to divide a line into the meter's feet is closer. A meter's totals, such as its
  departures, are those of its feet in all the lines.
- Each extra syllable, and each stress that goes against its beat, is listed as a departure. The list
  is as long as the number that the meter is ranked by.
- A foot has no departures just if it has one syllable to a beat, and every marked one agrees.

That tied meters keep the teacher's order is only tested.

**Counts.** It's proved that a syllable's strong, weak and unmarked counts are those of the readings
and add up to their number, and that it's disputed exactly when it was heard both ways.

**The key.** For a key and a reading, it's proved that:
- The key is refused just if it marks no syllable, or some of its marks were found to be uncounted,
  by the same check as for a reading. Finding those is only tested.
- A student's matched, differed and unmarked syllables add up to the number that the key marks.
- A stress has differed exactly when the key has the opposite one, and a syllable is unmarked exactly
  when the key marks it and the student doesn't.
- The differences in bars are the gaps with a bar in just one of the two, in lines where the key has
  bars.
- The class is judged at a syllable just as each student is, and has mostly heard it against the key
  exactly when more differed than matched.

That the key changes nobody's stresses or closest meter, and none of the class's counts, is only
tested.

**Set lines.** Once each row of marks has been given to a line, it's proved that:
- A line that isn't set keeps no stress, bar, stray or remark, in a reading or in the key.
- Such a line is fitted to no meter, has no disputed syllable, and adds nothing to a score.

It's also proved that setting every line leaves the poem just as it is without `--lines`.

**The tests** use examples, and inputs that are drawn at random. The drawn ones check that:
- The meters are read as they were declared.
- Every mark is counted or reported, even among other symbols, and a remark adds no stress. Marks
  below their lines and slashes inside them are reported.
- In poems with refrains, rows of marks stay in order, and each gets its own line when the whole poem
  or just the set lines are copied. Any line may be the title, and an unmarked one may have a wrong
  letter. Numbers among the lines never reorder the marks, nor move them in a whole poem.
- Text with quotation marks in its words changes nothing, in a reading or in the key.
- Rows that went to other lines are reported, in order, just if the set lines have no stress.
- The bars in a line of verse are counted unless they're all the teacher's.
- For one line, the "you" row is what was typed, the notes tell of every departure, move and stray and
  make none up, and the class copy has the right counts and disputes.
- For a poem of two lines, the key's totals, rows and notes, the class copy's list and its order, and
  the scores are right. One set line is printed as it would be if it were the whole poem, but for
  those reports of rows on other lines.

Examples test the output for longer poems, quoting in the scores, the options, the exit codes, refusing
an old report or a file that's given twice, and that setting every line prints the same as leaving out
`--lines`.
