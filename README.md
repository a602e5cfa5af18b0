# Stress marks above verse

This command is for a teacher of poetry whose students type strong and weak marks above the lines of
a poem. It attaches each student's marks to syllables and finds the meter that's closest to them.
Then it prints feedback for each student, and a class copy that shows where they heard the poem
differently. It can also score the students against your own key.

## Running it
Build the command, and give it your copy of the poem, your meters and a file for each student. The
folder example/ has a set to try, and these commands run from the top of the project.

```
stet build -o tmp/stress-marks
tmp/stress-marks example/poem.txt example/meters.txt example/ann.txt example/ben.txt example/cy.txt
```

A student's file is called a *reading*. This is Ben's, with `/` for strong and `x` for weak.

```
$ cat example/ben.txt
  /    x x  /    x   x  x  /  x     /
Shall I compare thee to a summer's day?
  /   x   x    /   x  /   x    /  x /
Thou art more lovely and more temperate:
  x     /    x   /    x   /  x    /   x   /      x
Rough winds do shake the darling buds of May,
```

The run above covers four lines and three students. This shorter one covers just line 1, for Ann and
Ben, and is shown with all that it prints.

```
$ tmp/stress-marks example/poem.txt example/meters.txt example/ann.txt example/ben.txt --lines 1
== Feedback on example/ann.txt ==
Closest meter: iambic pentameter (0 departures)
Next closest: trochaic pentameter (1 departure, 8 differences in bars, 1 allowed variation)

Line 1
  you    x     / | x    /    | x    /  | x /    | x     /
         Shall I   com- pare   thee to   a sum-   mer's day?
  meter  x     / | x    /    | x    /  | x /    | x     /

== Feedback on example/ben.txt ==
Closest meter: iambic pentameter (1 departure, 1 allowed variation)
Next closest: trochaic pentameter (2 departures, 1 allowed variation)

Line 1
  you    /     x   x    /      x    x    x /      x     /
         Shall I   com- pare   thee to   a sum-   mer's day?
  meter  /     x | x    /    | x    /  | x /    | x     /
  - Foot 1 is an allowed variation: reversed first foot.
  - You heard "to" (syllable 6) as weak, where the meter is strong.
  - The weak mark in column 8 was moved to "I" (syllable 2).

== Class copy of 2 readings ==
3 disputed syllables, most disputed first:
  Line 1, "Shall" (syllable 1): 1 strong, 1 weak
  Line 1, "I" (syllable 2): 1 strong, 1 weak
  Line 1, "to" (syllable 6): 1 strong, 1 weak

Line 1
  class     ?       ?   x    /    x    ?    x /    x     /
            [Shall] [I] com- pare thee [to] a sum- mer's day?
  strong    1       1   0    2    0    1    0 2    0     2
  weak      1       1   2    0    2    1    2 0    2     0
  unmarked  0       0   0    0    0    0    0 0    0     0
```

The feedback sets a student's marks against the closest meter, which is the one with the fewest
*departures*. A departure is a stress against the beat, an extra syllable or a missing beat. A `.`
stands for an unmarked syllable, and a `+` for one that the meter has no beat for. The feedback also
tells of each mark that was moved or wasn't counted.

The class copy names nobody, so you can hand it round. It brackets each *disputed* syllable, which
is one that was heard both ways, and lists first those with the most readers on the smaller side.

## Writing the files
All of the files are UTF-8 text. In the poem and the meters, a row that starts with `#` is a
comment.

**The poem** has hyphens between syllables, and a blank row between stanzas. Dashes and `·` divide
syllables too. An underscore joins two words in one syllable, as in `Th'_ex-pense`. Leave out line
numbers.

```
$ cat example/poem.txt
# Shakespeare, Sonnet 18
Shall I com-pare thee to a sum-mer's day?
Thou art more love-ly and more tem-per-ate:
Rough winds do shake the dar-ling buds of May,
And sum-mer's lease hath all too short a date;
```

**The meters** have `|` between their feet. Each is followed by the variations that it allows, at
`first`, `last`, `any` or a foot's number, or at several places, as in `at first, 3`. Lines that are
separated by `;` take turns through each stanza.

```
$ cat example/meters.txt
meter iambic pentameter: x/ | x/ | x/ | x/ | x/
  allow reversed first foot: /x at first
  allow spondee: // at any
  allow feminine ending: x/x at last

meter trochaic pentameter: /x | /x | /x | /x | /x
  allow dropped last beat: / at last

meter anapestic tetrameter: xx/ | xx/ | xx/ | xx/
  allow iambic opening: x/ at first

meter ballad meter: x/ | x/ | x/ | x/ ; x/ | x/ | x/
```

**A reading** is typed in a fixed-width font, with a row of marks right above each line. Strong is
`/` or `'`, weak is `x` or `u`, and `|` separates feet, either among the marks or in the verse below
them. A mark may miss its syllable by a column or two, which is called the *slip*.

Each line needs the poem's letters, but its case, accents, spacing and punctuation are free. A
student may skip lines or reorder them, and a line that's skipped counts as unmarked. Other text,
such as a name or a title, is ignored. Marks above a misspelled line or other text are reported and
not counted. Students are also told if they put slashes of their own in the verse, as in
`The sun / has set`, since those aren't counted either.

## Scoring against a key
You type a key just as a student types a reading, and it's read with the same slip. In the key
alone, `?` is a mark, and means that either stress is right. The key is refused, with the reason, if
it marks no syllable or if any of its marks wouldn't be counted.

```
$ cat example/key.txt
  ?   ?| x  /  | x   x |x /  |x    /
Shall I compare thee to a summer's day?
  ?   ? | x    /  |x  x | x    / |x ?
Thou art more lovely and more temperate:
```

A student has *matched*, *differed* or left *unmarked* each syllable that the key marks, and the
other syllables aren't judged. In a line where the key has bars, each gap with a bar in just one of
the two is a *difference in bars*. Lines that the student skipped count too.

The feedback then opens with those totals. Each line that it draws gets the key's row, if the key
has marks or bars there, and notes on where they differ.

```
$ tmp/stress-marks example/poem.txt example/meters.txt example/ben.txt --key example/key.txt --lines 1 --only feedback
== Feedback on example/ben.txt ==
Against the key: 10 of 10 matched, 0 differed, 0 unmarked, 4 differences in bars
Closest meter: iambic pentameter (1 departure, 1 allowed variation)
Next closest: trochaic pentameter (2 departures, 1 allowed variation)

Line 1
  you    /     x   x    /      x    x    x /      x     /
         Shall I   com- pare   thee to   a sum-   mer's day?
  meter  /     x | x    /    | x    /  | x /    | x     /
  key    ?     ? | x    /    | x    x  | x /    | x     /
  - Your bars differ from the key's in 4 places.
  - Foot 1 is an allowed variation: reversed first foot.
  - You heard "to" (syllable 6) as weak, where the meter is strong.
  - The weak mark in column 8 was moved to "I" (syllable 2).
```

The class copy gets the key's rows too, and lists the syllables where more readings differed than
matched. For a gradebook, `--only scores` prints a table instead. Its `uncounted marks` is `yes` if
the feedback tells of marks that weren't counted, so that a low score may be a typing problem.

```
$ tmp/stress-marks example/poem.txt example/meters.txt example/ann.txt example/ben.txt example/cy.txt --key example/key.txt --only scores
reading,matched,differed,unmarked,bar differences,closest meter,uncounted marks
example/ann.txt,18,2,0,0,iambic pentameter,no
example/ben.txt,19,1,0,8,iambic pentameter,yes
example/cy.txt,9,1,10,4,iambic pentameter,no
```

## Setting some of the lines
With `--lines`, the feedback, the class copy and the scores cover only the *set lines*. They're
numbered as in the feedback, both ends are included, and they keep their numbers. Students hand in
the whole poem or just the set lines, and the key may be either too.

Marks on other lines are left out without a note, and a stray mark or a remark there doesn't count
as an uncounted mark. But a whole row of marks that can't be used is reported wherever it is, and a
key that has one is refused. So is a key that marks no syllable in the set lines.

If a reading has no stress in the set lines, the student is told which line each of their other rows
of marks went to. That sets off the class copy's warning and `uncounted marks`.

## Options and exit codes
- `--key FILE` names your key.
- `--lines 5-8` sets only those lines, and `--lines 5` sets just one.
- `--slip COLUMNS` sets how far a mark may miss its syllable, which is 2 columns by default.
- `--only feedback` or `--only class` prints one part. `--only scores` prints the scores, and needs
  a key.

The command exits with 1 for a mistake in the poem, the meters or the key, for a file that's given
twice, or for a reading or key that's its own output. It exits with 2 for a wrong option or a file
that it can't read. In those cases it prints only the reason, so the counts never leave a student
out. It exits with 3 if output was lost. A mistake within a student's file just goes in their
feedback.

## Guesses and limits
The command sometimes has to guess what was meant, and it doesn't always say so. NOTES.md has the
finer rules.

### Your poem and meters
- A title in your copy needs a `#`. Without one it's line 1, and the other lines' numbers are one
  off.
- `...` and `•` don't divide syllables, so `sun...set` is one syllable.
- A meter with spaces for bars, such as `x/ x/ x/`, is one long foot.

### Marks
- As many marks as possible are attached, so a row that has slid sideways still fits. But an extra
  mark, such as a second one over "fire", can push others off their syllables. That happens even in
  the key. A student is told of each move, but you aren't told of those in the key.
- A row that's mostly other symbols, such as `- / - - /` or `w s w s`, is reported and not counted,
  since a dash is a strong beat in some notations. But a row of one sign, such as `* * *` or
  `\ \ \`, is taken for a divider, and nobody is told.
- A *word* is a piece between spaces that has a letter other than `x` or `u`, and also a second
  letter or a quotation mark (`'`, `‘` or `’`). In a row that isn't a line of the poem, the first
  word and everything after it are a *remark*, and nothing there is a mark. The marks before a
  remark are counted if one of them is strong, and the student is told where the remark began.
- So a name such as `Xu Li` is never counted, and nor is a title such as `'A Poison Tree'`. But
  `x'x'` and `Xu` alone are marks, and so is an opening quotation mark with a space after it.
- A stanza number `X`, or a legend such as `/ = strong, x = weak`, is counted if it's right above an
  unmarked line.

### Marks below their lines
- If a file's first and last rows of marks are each right below a line of the poem, and the last has
  no letters right below it, the marks seem to be below their lines. Then each row of them is
  reported and none is counted, though the file is still a reading.
- That also catches a file that's marked from above, if its first line is unmarked and it has a
  spare row of marks right below its last.
- Other files with marks below their lines aren't noticed, as when a name comes right below the last
  row. Their marks go to the next line.

### Bars in the verse
- Bars in a line with no row of marks above it aren't read, in a reading or in the key, and nobody
  is told.
- Nor are they read if the line has bars only where your copy does, as for a pause. A student who
  meant just such a bar loses it, and one who adds another anywhere in the line has the pause
  counted as well. Bars in the row of marks always count.

### Repeated lines
If the poem repeats a line, the student's lines on each side of it decide which copy was meant. If
they left those out, it's a guess, and the feedback just names the line that was chosen. An unmarked
row of text that's within two letters of a line (added, dropped or changed) holds that line's place.
- A row holds no place if it has three wrong letters, has no letters left, or has turned into a row
  of marks, as `U` for `Up` and `' want` for `'I want` have. The marks beside it may then go to
  another copy. Such a row can also mark the next line, as that loose quotation mark stresses it.
- A title, a name or a number that happens to be near a line can be taken for it. It's passed over
  if the file is the whole poem without it, unless the file is also the whole poem with a title and
  a typo.
- Say that a poem opens with the same line twice, and a student types it unmarked, then marked, and
  then nearly right. The title and the typo win, so the marks go to line 1.

With `--lines`, a file that could be just the set lines, in order, is taken to be, unless it has as
many lines as the poem. Any one line of the poem may come before them unmarked, as a title. In any
other file, the lines on each side decide, and a tie goes to the copy that was set.
- A title that's a line, or nearly one, counts as one of the file's lines. So with all but one line
  set, it makes the file look whole.
- A second title of that kind, or one below the set lines, is taken for a line that was copied.
- A student who marks another copy of the set lines, after just one unmarked line, is taken to have
  marked the copy that was set.

### The command line and the scores
- A report that `>` has just emptied counts as a reading if a wildcard names it, as in
  `class/*.txt > class/out.txt` on a second run. So keep reports in another folder.
- If an option is repeated, the last one is used.
- The scores don't show a tie between meters. They name the one that you listed first, and only the
  feedback says "Just as close".
- Names go into the scores as they were given, so a spreadsheet may run one that starts with `=` as
  a formula.

## What's proved, and what's tested
A rule that's *proved* has been checked by the compiler for every input, and one that's *tested* has
only been tried on some. `stet prove --thorough` checks the proofs, and
`stet test --thorough --scripts` runs the tests.

The proofs don't rule out a crash. Indexes and arithmetic that aren't proved safe are checked at run
time. The proofs also start from the files as they were read, and stop before anything is printed.
So it's only tested that:
- The poem's syllables and stanzas, the meters and the options are read rightly.
- Rows of marks are told from other text, and marks from other characters.
- Each row of marks is given to the right line, and kept there. Where a poem repeats a line, this
  can go wrong without a warning, as the limits above say.
- What's printed is right.

### Proofs about marks
For a row of marks and the set line that it's given to, it's proved that:
- No mark is read from the row's first word, or from anything after it. Every mark before that is.
- A quotation mark is never a stress if its piece between spaces has a letter other than `x` or `u`.
- Each mark goes to at most one syllable, within the slip, and gives that syllable its stress, or
  the key's `?`. No two marks cross on the page.
- No other way that keeps those rules attaches more marks, or as many with less movement.
- Every other mark is kept as a *stray*, to be reported. No mark is lost, counted twice or made up.
- A `?` is a mark only in the key, and is never a stress.
- A mark is noted as moved just if it went to a syllable that it wasn't over.

Finding the columns of the marks and syllables is only tested. So are deciding what's a letter and
what else is a word, placing bars and breaking ties.

It's proved that a student is never told that their marks seem to be below, if each row of marks has
a row with letters right below it. Noticing the marks that are below is only tested.

It's proved that if a student's row of marks has a stress, then one of their stresses is counted, or
else a stray or a whole row is kept to be reported. That the reason is the right one is only tested.

### Proofs about meters and stresses
For a reading and the teacher's meters, it's proved that:
- Every supplied meter is ranked under its own name, and no other is. The closer of two comes first.
- A meter is fitted to exactly the student's stresses, in every line that has any.
- A foot may take a variation just where the teacher declared it, and only if it has no departures
  from it.
- No other way to divide a line into the meter's feet is closer. A meter's totals, such as its
  departures, are those of its feet in all the lines.
- Each extra syllable, and each stress that goes against its beat, is listed as a departure. The
  list is as long as the number that the meter is ranked by.
- A foot has no departures just if it has one syllable to a beat, and every marked one agrees.

That tied meters keep the teacher's order is only tested.

### Proofs about counts
It's proved that a syllable's strong, weak and unmarked counts are those of the readings
and add up to their number, and that it's disputed exactly when it was heard both ways.

### Proofs about the key
For a key and a reading, it's proved that:
- The key is refused just if it marks no syllable, or some of its marks were found to be uncounted,
  by the same check as for a reading. Finding those is only tested.
- A student's matched, differed and unmarked syllables add up to the number that the key marks.
- A stress has differed exactly when the key has the opposite one, and a syllable is unmarked
  exactly when the key marks it and the student doesn't.
- The differences in bars are the gaps with a bar in just one of the two, in lines where the key has
  bars.
- The class is judged at a syllable just as each student is, and has mostly heard it against the key
  exactly when more differed than matched.

That the key changes nobody's stresses or closest meter, and none of the class's counts, is only
tested.

### Proofs about set lines
Once each row of marks has been given to a line, it's proved that:
- A line that isn't set keeps no stress, bar, stray or remark, in a reading or in the key.
- Such a line is fitted to no meter, has no disputed syllable, and adds nothing to a score.

It's also proved that setting every line leaves the poem just as it is without `--lines`.

### Tests
The tests use examples, and inputs that are drawn at random. The drawn ones check that:
- The meters are read as they were declared.
- Every mark is counted or reported, even among other symbols, and a remark adds no stress. Marks
  below their lines and slashes inside them are reported.
- In poems with refrains, rows of marks stay in order, and each gets its own line when the whole
  poem or just the set lines are copied. Any line may be the title, and an unmarked one may have a
  wrong letter. Numbers among the lines never reorder the marks, nor move them in a whole poem.
- Text with quotation marks in its words changes nothing, in a reading or in the key.
- Rows that went to other lines are reported, in order, just if the set lines have no stress.
- The bars in a line of verse are counted unless they're all the teacher's.
- For one line, the "you" row is what was typed, the notes tell of every departure, move and stray
  and make none up, and the class copy has the right counts and disputes.
- For a poem of two lines, the key's totals, rows and notes, the class copy's list and its order,
  and the scores are right. One set line is printed as it would be if it were the whole poem, but
  for those reports of rows on other lines.

Examples test the output for longer poems, quoting in the scores, the options, the exit codes,
refusing an old report or a file that's given twice, and that setting every line prints the same as
leaving out `--lines`. One more checks the files and the output that are shown on this page.
