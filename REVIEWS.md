# Reviews
Bugs 1 to 3 have been fixed, and the owner has settled both reviews' questions. README.md and NOTES.md
say what holds today.

## 2027-01-08, of dd5551c
Two bugs, both in which copy of a repeated line gets a student's marks. With `--lines`, each gives a
correct reading a score of 0, with no warning.

**Tried,** on the built program:
- About 58,000 made-up readings of eight shapes of poem with refrains, at every range of up to seven
  lines. They were handed in whole or as just the set lines, with and without a title and a misspelling.
  Twenty were placed wrongly, and each had a title like bug 2's or a misspelling like bug 1's.
- 6,000 runs on random Unicode and control characters, with no panic.
- Odd ranges and slips, byte order marks, CR LF, CR alone, UTF-16, pipes, odd file names, two readings
  in one file, the command's own output as input, and a full disk. Nothing was wrong.
- A poem of 10,565 lines, which took under 2 seconds for three whole readings.

### Bugs
Both use example/meters.txt as `meters`.

**1. A typo in an unmarked line moves the marks of the same line next to it.** The poem is:

    The woods are love-ly, dark and deep,
    But I have prom-is-es to keep,
    And miles to go be-fore I sleep,
    And miles to go be-fore I sleep.

The student copies all of it, and marks line 4. Line 3 has `befor`. The key is the same, without the
typo.

    The woods are lovely, dark and deep,
    But I have promises to keep,
    And miles to go befor I sleep,
     x   /    x  /  x  /   x  /
    And miles to go before I sleep.

Run `poem meters typo --key key --lines 4 --only scores`.
- Right: 8 matched, as without the typo, or at least a report that the marks weren't counted. The
  whole poem was copied in order, so the row belongs to the line below it (rule 7 in NOTES.md). The
  typo is in a line that wasn't set.
- Got: `typo,0,0,8,0,,no`. The feedback says "No stresses were found", and reports nothing.
- With `--lines 3`, the marks typed above line 4 are counted for line 3, against rule 12. Without
  `--lines`, they're also shown on line 3.
- It happens the other way too. If a poem opens with the same line twice, as a blues does, a typo in an
  unmarked line 2 takes the marks off line 1.

**2. A title that's a line of the chorus loses the marks on the set lines.** The poem is:

    The sun has set
    Sing it loud and clear
    Row the boat a-shore
    Sing it loud and clear
    Row the boat a-shore
    The moon is up

The student hands in just lines 2-3, under the song's title. The key is the same, without the title.

    Row the Boat Ashore

     /   x   /    x   /
    Sing it loud and clear
     /   x   /   x  /
    Row the boat ashore

Run `poem meters titled --key key --lines 2-3 --only scores`.
- Right: 10 matched, as with no title or with the title `Boat Song`. The ticket lets a student hand in
  just the set lines, and NOTES.md says that an unmarked first line may be a title. It only promises
  to prefer the set lines after the poem's first line, but no owner would want a title to cost every
  mark.
- Got: `titled,0,0,10,0,,no`. The feedback says "No stresses were found", and reports nothing.

### For the owner to decide
These follow README.md and NOTES.md, but could hurt someone. Each was tried.
- **Set lines that are typed twice.** A student pastes a set chorus unmarked, and marks a copy below
  it. If the chorus comes again later in the poem, the marks go there and are left out. The score is
  0, and `uncounted marks` is `no`. Should the feedback say so when all of a student's marks fell
  outside the set lines? That would also have shown both bugs.
- **Marks below their lines, in a whole poem.** They aren't noticed if verse follows the last row, as
  it nearly always does with `--lines`. They go to the next line, and the last row is left out without
  a note. With one line set, the score is 0 and `uncounted marks` is `no`.
- **An old report that's being overwritten.** On its second run, `class/*.txt > class/out.txt` counts
  the emptied out.txt as a student. Three readings become four, and the class copy gives no warning.
- **One sign for the strong beats.** A row such as `\    \    \` is taken for a divider. The score is
  0, and `uncounted marks` is `no`.
- **Stanza numbers.** `X` right above an unmarked line is counted as a weak mark, with no warning. `X.`
  with a blank row below it gets a key refused.
- **A legend.** `/ = strong, x = weak` right above an unmarked line makes its first syllable strong.
  The student does get notes on the rest of the row.
- **A pause in the teacher's copy.** If it has `||` and a student copies that, it's counted as their
  bar. One who typed no bars was told "Your bars differ from the meter's in 3 places". The teacher's
  own slashes are excused, but not their bars.

The owner has already settled two more, which work as README.md says: bars in unmarked verse aren't
read, and a name that starts with `=` goes into the scores as it is.

## 2027-01-08, of abfcd6d
A second look at the same code, away from repeated lines. One bug, in ordinary text that resembles marks.
The two bugs above are still open.

**Tried,** on the built program:
- 4,500 made-up readings of 1,500 poems, against a separate model. The poems had several stanzas, mixed
  dividers, accents and wide characters, with up to 25 meters whose lines take turns, variations, bars
  in both rows, keys and set lines. Every score, closest meter, "you" row and strong count agreed.
- Titles, credits, comments, dates and names of feet around a reading, and likely slips in the teacher's
  poem, meters, key and command line.
- 30 readings of 2,000 lines against 40 meters, which took 17 seconds.

### Bug
**3. A quotation mark beside a one-letter word is taken for a stress.** It happens in a title, a comment
or a misspelled line that opens like `'A Poison Tree'`, `'O Captain!`, `‘I love` or `A' the`. It can
throw out all of a correct reading, or make up a stress. The poem is:

    I was an-gry with my friend;
    I told my wrath, my wrath did end.
    I was an-gry with my foe:
    I told it not, my wrath did grow.

The student copies all of it, marks line 2, and credits the poet. The key is the same, without the credit.

    I was angry with my friend;
    x  /   x   /     x   /    x   /
    I told my wrath, my wrath did end.
    I was angry with my foe:
    I told it not, my wrath did grow.
    'A Poison Tree', William Blake

Run `poem example/meters.txt credit --key key --lines 2 --only scores`.
- Right: 8 matched and `no`, as with `A Poison Tree, William Blake` or `'The Poison Tree', William Blake`.
  The student's only row of marks has its line right below it, so they must never be told that their
  marks are below (rule 9 in NOTES.md). README.md's test for a row of marks does let the credit through,
  but no owner would call it one.
- Got: `credit,0,0,8,0,,yes`. The feedback says "No stresses were found", and that the marks in rows 2
  and 6 "seem to be below their line. Type them above it."
- The same happens if the last row is the comment `'I' could be weak too.`, or is an unmarked line of
  the poem with a typo, such as `'I love the true.'` for Keats's `'I love thee true.'`
- With `‘A Poison Tree’` as a title right above line 1 instead, and no `--lines`, line 1's "I" is
  counted as strong in the feedback and the class copy. The student never marked that line. A misspelled
  `'I love the true.'` does that to the line after it, even from outside the set lines, and made a
  dispute that nobody had.
- With a blank row below that title, the score is right but `uncounted marks` is `yes`, and a key that
  has the title is refused. The title also keeps marks that really are below their lines from being
  noticed, so they're counted for the next line.

### For the owner to decide
These follow README.md and NOTES.md, or aren't covered by them, but could hurt someone. Each was tried.
- **Marks that are right over their syllables can be pushed along.** The teacher has
  `A fire is a mem-o-ry`, and a student hears two syllables in "fire" and two in "memory":

      x  / x  x x  /   x
      A fire is a memory

  Four marks move, and the student is told "You heard "mem" (syllable 5) as weak", with their `/` right
  above it. The feedback lists the moves, but the scores have 2 differed and `uncounted marks` as `no`.
- **So can the key's, without a word.** If a key has two marks over "fire" and none over "is", the
  second goes to "is". Students are then judged on a syllable that the teacher left unmarked.
- **A tie for the closest meter isn't shown in the scores.** The feedback says "Just as close", but the
  gradebook just gets the meter that the teacher listed first.
- **A meter with spaces for bars.** `x/ x/ x/ x/ x/` is accepted as one foot of ten beats. Its variations
  no longer apply, and example/ann.txt is told of 16 differences in bars, though hers are right.
- **A title in the teacher's copy,** without a `#`, is line 1. `--lines` is then off by one, and with no
  blank row below it a ballad's long and short lines swap in the first stanza.
- **Words joined by `...`** in the teacher's copy are one syllable, as are those divided by a dictionary's
  `•`. The teacher isn't told, and students get notes about stray marks.
- **A closing quote after punctuation.** An unmarked, misspelled line that ends in `.'` is reported as a
  row of marks, and sets `uncounted marks`, even outside the set lines. So is a row that names the feet,
  such as `iamb | iamb | iamb | iamb`.
- **`--lines` given twice.** `--lines 1 --lines 3` sets just line 3, without a word.
