# Reviews

## 2027-01-08, of dd5551c
Two bugs, both in which copy of a repeated line gets a student's marks. With `--lines`, each gives a
correct reading a score of 0, with no warning.

**Tried,** on the built program:
- About 58,000 made-up readings of eight shapes of poem with refrains, at every range of up to seven
  lines. They were handed in whole or as just the set lines, with and without a title and a misspelling.
  Twenty were placed wrongly, and each had a title like bug 2's or a misspelling like bug 1's.
- 6,000 runs on random Unicode and control characters, with no panic.
- Odd ranges and slips, byte order marks, CR LF, CR alone, UTF-16, pipes, odd file names, two readings
  in one file, the command's own output as input, and a full disk. Nothing was wrong.
- A poem of 10,565 lines, which took under 2 seconds for three whole readings.

### Bugs
Both use example/meters.txt as `meters`.

**1. A typo in an unmarked line moves the marks of the same line next to it.** The poem is:

    The woods are love-ly, dark and deep,
    But I have prom-is-es to keep,
    And miles to go be-fore I sleep,
    And miles to go be-fore I sleep.

The student copies all of it, and marks line 4. Line 3 has `befor`. The key is the same, without the
typo.

    The woods are lovely, dark and deep,
    But I have promises to keep,
    And miles to go befor I sleep,
     x   /    x  /  x  /   x  /
    And miles to go before I sleep.

Run `poem meters typo --key key --lines 4 --only scores`.
- Right: 8 matched, as without the typo, or at least a report that the marks weren't counted. The
  whole poem was copied in order, so the row belongs to the line below it (rule 7 in NOTES.md). The
  typo is in a line that wasn't set.
- Got: `typo,0,0,8,0,,no`. The feedback says "No stresses were found", and reports nothing.
- With `--lines 3`, the marks typed above line 4 are counted for line 3, against rule 12. Without
  `--lines`, they're also shown on line 3.
- It happens the other way too. If a poem opens with the same line twice, as a blues does, a typo in an
  unmarked line 2 takes the marks off line 1.

**2. A title that's a line of the chorus loses the marks on the set lines.** The poem is:

    The sun has set
    Sing it loud and clear
    Row the boat a-shore
    Sing it loud and clear
    Row the boat a-shore
    The moon is up

The student hands in just lines 2-3, under the song's title. The key is the same, without the title.

    Row the Boat Ashore

     /   x   /    x   /
    Sing it loud and clear
     /   x   /   x  /
    Row the boat ashore

Run `poem meters titled --key key --lines 2-3 --only scores`.
- Right: 10 matched, as with no title or with the title `Boat Song`. The ticket lets a student hand in
  just the set lines, and NOTES.md says that an unmarked first line may be a title. It only promises
  to prefer the set lines after the poem's first line, but no owner would want a title to cost every
  mark.
- Got: `titled,0,0,10,0,,no`. The feedback says "No stresses were found", and reports nothing.

### For the owner to decide
These follow README.md and NOTES.md, but could hurt someone. Each was tried.
- **Set lines that are typed twice.** A student pastes a set chorus unmarked, and marks a copy below
  it. If the chorus comes again later in the poem, the marks go there and are left out. The score is
  0, and `uncounted marks` is `no`. Should the feedback say so when all of a student's marks fell
  outside the set lines? That would also have shown both bugs.
- **Marks below their lines, in a whole poem.** They aren't noticed if verse follows the last row, as
  it nearly always does with `--lines`. They go to the next line, and the last row is left out without
  a note. With one line set, the score is 0 and `uncounted marks` is `no`.
- **An old report that's being overwritten.** On its second run, `class/*.txt > class/out.txt` counts
  the emptied out.txt as a student. Three readings become four, and the class copy gives no warning.
- **One sign for the strong beats.** A row such as `\    \    \` is taken for a divider. The score is
  0, and `uncounted marks` is `no`.
- **Stanza numbers.** `X` right above an unmarked line is counted as a weak mark, with no warning. `X.`
  with a blank row below it gets a key refused.
- **A legend.** `/ = strong, x = weak` right above an unmarked line makes its first syllable strong.
  The student does get notes on the rest of the row.
- **A pause in the teacher's copy.** If it has `||` and a student copies that, it's counted as their
  bar. One who typed no bars was told "Your bars differ from the meter's in 3 places". The teacher's
  own slashes are excused, but not their bars.

The owner has already settled two more, which work as README.md says: bars in unmarked verse aren't
read, and a name that starts with `=` goes into the scores as it is.
