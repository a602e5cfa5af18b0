# Notes

## Rules that must always hold
The *set lines* are those that `--lines` names, or all of the poem's without it.

1. Each of my marks belongs to at most one syllable, and my marks are never put in another order.
2. A mark is never moved further than the slip allows, and one that can't be placed in a set line is
   reported. So is a whole row of marks that can't be used, wherever it is.
3. My stresses are never altered to make a meter fit. Where they differ from it in a set line, I'm
   told.
4. No supplied meter is closer to my reading than the one I'm given, and a variation is only
   allowed where the teacher declared it.
5. For every syllable, the strong, weak and unmarked counts add up to the number of readings.
6. A syllable of a set line is shown as disputed exactly when someone heard it strong and someone
   heard it weak.
7. If I go through the poem in order, my rows of marks stay in that order. If I copy all of it, each
   row goes to the line that I typed it above, even where the poem repeats itself, unless I'm told
   that my marks seem to be below their lines. A file that could also be the whole poem with a title
   and a typo is taken to be that.
8. Nothing in a word or a remark is ever counted as a stress, and that includes a quotation mark.
9. If every row of my marks has its line right below it, I'm never told that they seem to be below.
10. My matched, differed and unmarked syllables add up to the number that the key marks in the set
    lines, and a stress there has differed exactly when the key has the opposite one.
11. The key is never counted as a reading. It changes nobody's stresses or closest meter, and none
    of the class's counts or disputes.
12. Only stresses and bars in the set lines count toward a closest meter, a dispute or a score.
13. Setting all of the poem's lines prints just what leaving out `--lines` does.
14. If I copy the whole poem, one wrong letter in an unmarked line never moves my marks, unless it
    spells another line, leaves no letters or turns the line into a row of marks.
15. If my row of marks has a stress, and none of my stresses is counted, I'm told why.

## Other rules
These add to SPEC.md and README.md, and use README.md's terms.

### Characters
- `‘`, `’` and `´` are also strong, and `X`, `U`, `×` and `˘` are also weak. `´` isn't a quotation
  mark, and `ü` isn't a `u`.
- `&` and digits are letters. So a date after some marks is a remark, and a row of marks that starts
  with a number such as `12` is reported and not counted.
- `ae`, `oe` or `o` for `æ`, `œ` or `ø` is a misspelling.
- Tabs stop every 8 columns, and wide characters take 2. Feedback counts rows and columns from 1.

### Rows
- A row of nothing but marks is never verse, and a line of the poem has no marks. Any other row is
  used if it's at least half marks and bars before any remark, and its other characters are
  reported.
- A row that isn't used is reported whole if one of its marks touches no letter, or if it has marks
  and at most one other letter, as `'I'` does. Both are judged with any remark included, and a
  quotation mark in a word counts as touching a letter, even in `gro.'`. So is a row of three or
  more pieces made of 2 to 6 different characters, used twice each on average, such as
  `da DUM da DUM`. The rest are ordinary text, such as `Ann Xu`, `summer's` and `1/8/2027`.
- If a line gets two rows of marks, the earlier stands, even if it has only bars, and the later is
  reported, even if the line isn't set.
- When a student is told that their rows went to lines that weren't set, that includes a row with
  only bars. No row is reported twice, and the key's aren't reported for this.

### Marks, bars and slashes
- Of two equally good ways to attach marks, the one with the earlier syllable wins, and then the one
  with the earlier mark.
- A bar stays between the marks on each side of it. Two in one gap are one, and those at a line's
  ends are dropped.
- A bar in the verse is where the teacher's is if the same letters come before it, whether it's `|`
  or `||`. One at a line's end that the teacher doesn't have is elsewhere, so it makes the others
  count.
- A set line gets one note on slashes if any copy of it, marked or not, has more `/` than the
  teacher's. That's its last note, and the one on a remark comes just before.

### Repeated lines
- Of the copies that README.md leaves open, those are chosen that have the student go back in the
  poem as seldom as possible, and then skip ahead as seldom as possible. A tie goes to the copies
  with the most set lines, and then to the earlier copy. An unmarked or misspelled first line may be
  a title. A misspelled line with marks keeps its place. Unmarked text may stand for any line that
  it's near, and is still reported if it looks like marks. But to keep rule 7, such rows of up to
  four letters hold no place if the file is only in order without them.

### Meters
- A reading has one meter, for all the set lines that it marks, and a line with no stresses isn't
  fitted. A set line keeps its place in its stanza, for a meter whose lines take turns.
- An unmarked syllable agrees with either beat. A foot's extra syllables or missing beats lie
  together.
- Fits with equal departures are ranked by differences in bars (in lines that have any), then by
  extra syllables and missing beats, then by variations used, and then in the teacher's order.

### Uncounted marks and the key
- A file has uncounted marks if it has a reported row, or if a set line has a stray mark, an unknown
  character, a remark after marks or added slashes. That one rule sets off the class copy's warning
  and the scores' `uncounted marks`, and refuses a key. A refusal gives the first such thing, with
  whole rows before the notes on lines.
- In the key, `?` is a mark wherever `x` would be. So a title that ends in a word and a `?` is
  ignored, but one with a `?` that touches no letter is a row of marks that can't be counted.
- A set line that a student gave nothing but bars is judged against the key, but isn't drawn, and so
  gets none of the key's notes. In a line that's drawn, those come first.
- The class copy lists a syllable as heard against the key however many left it unmarked. Those
  where most differed come first, and then the poem's order.

### The command line
- A reading or key is the command's own output if its first row begins `== Feedback on ` or
  `== Class copy of `, or is exactly the header of the scores. Any other reading with no marks is
  counted, with every syllable unmarked.
- `--lines` takes one number, or two joined by `-`, in plain digits with no sign or space. A range
  that starts at 0, runs backward or goes past the poem's last line is a wrong option. That last is
  found once the poem is read, before any mistake in the meters, the key or a reading.
- The numbers in the scores have no commas.
