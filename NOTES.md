# Notes

## Rules that must always hold
The *set lines* are those that `--lines` names, or all of the poem's without it.

1. Each of my marks belongs to at most one syllable, and my marks are never put in another order.
2. A mark is never moved further than the slip allows, and one that can't be placed in a set line is
   reported. So is a whole row of marks that can't be used, wherever it is.
3. My stresses are never altered to make a meter fit. Where they differ from it in a set line, I'm
   told.
4. No supplied meter is closer to my reading than the one I'm given, and a variation is only
   allowed where the teacher declared it.
5. For every syllable, the strong, weak and unmarked counts add up to the number of readings.
6. A syllable of a set line is shown as disputed exactly when someone heard it strong and someone
   heard it weak.
7. If I go through the poem in order, my rows of marks stay in that order. If I copy all of it, each
   row goes to the line that I typed it above, even where the poem repeats itself, unless I'm told
   that my marks seem to be below their lines. A file that could also be the whole poem with a title
   and a typo is taken to be that.
8. Nothing in a word or a remark is ever counted as a stress, and that includes a quotation mark.
9. If every row of my marks has its line right below it, I'm never told that they seem to be below.
10. My matched, differed and unmarked syllables add up to the number that the key marks in the set
    lines, and a stress there has differed exactly when the key has the opposite one.
11. The key is never counted as a reading. It changes nobody's stresses or closest meter, and none of
    the class's counts or disputes.
12. Only stresses and bars in the set lines count toward a closest meter, a dispute or a score.
13. Setting all of the poem's lines prints just what leaving out `--lines` does.
14. If I copy the whole poem, one wrong letter in an unmarked line never moves my marks, unless it
    spells another line, leaves no letters or turns the line into a row of marks.
15. If my row of marks has a stress, and none of my stresses is counted, I'm told why.

## Other rules
- As many marks as possible are attached, and then with the least movement. So a row that has slid
  sideways still fits, though a mark may leave the syllable under it to make room for another. Every
  move is reported. A tie goes to the earlier syllable, and then to the earlier mark.
- Tabs stop every 8 columns, and wide characters take 2. Feedback counts rows and columns from 1.
- `‘`, `’` and `´` are also strong, and `X`, `U`, `×` and `˘` are also weak. A row of nothing but
  marks is never verse. One that's at least half marks and bars is used, and its other characters
  are reported.
- A row with a remark is judged by what comes before the remark, which also needs a strong mark. The
  remark's note follows the line's others, but for one on slashes. An accented `ü` isn't a `u`.
- Digits are letters in a word. So a date after some marks is a remark, and a row of marks that starts
  with a number such as `12` is reported and not counted.
- A name with no word in it is counted: `Xu` alone on a row is two weak marks, as `xu` is.
- Any text with letters right below the last row of marks is verse, since it may be a misspelled line.
  So marks below their lines aren't noticed if a name follows the last row with no blank row between.
- A file that's marked from above, but has its first line unmarked and a spare row of marks right below
  the last, is taken to be marked from below. None of it is counted, and the student is told so.
- Any other row that isn't a line of the poem is reported whole, if one of its marks touches no
  letter, or if it uses at most one letter that isn't a mark, both judged with any remark included.
  So is a row of three or more pieces made of 2 to 6 different characters, used twice each on
  average, such as `w s w s` or `da DUM da DUM`. Otherwise it's ordinary text, so `Ann Xu`,
  `summer's`, `1/8/2027` and `* * *` have no marks, and nor has a line of the poem.
- A quotation mark in a word counts as touching a letter, even after punctuation, as in `gro.'`. `´`
  isn't a quotation mark. `'I'` alone on a row is reported, since it uses only one letter.
- Other notations are never counted, since a dash is a strong beat in some of them.
- A bar stays between the marks on each side of it. Bars may also be typed in the verse, under a row
  of marks. Two in one gap are one, and those at a line's ends are dropped.
- A bar in the verse is where the teacher's is if the same letters come before it, whether it's `|` or
  `||`. One at a line's end that the teacher doesn't have is elsewhere, so it makes the others count.
- Bars in a line of verse with no row of marks above it aren't read, in a reading or in the key, and
  nobody is told.
- A set line gets one last note if any copy that the student typed of it has more `/` than the teacher's,
  marked or not.
- The class copy's warning counts each reading that has a reported row, a stray mark, an unknown
  character, a remark after marks or added slashes. A name or a title that's ignored doesn't count.
  Outside the set lines, only a reported row does. The scores' `uncounted marks` goes by the same rule.
- Dashes and `·` divide the poem's syllables as hyphens do. `&` and digits count as letters.
- A slip is a mark that's a column or two off. A misspelled line isn't one, so its marks are reported
  and not counted. That includes `ae`, `oe` or `o` for `æ`, `œ` or `ø`.
- A student may skip lines or reorder them. A skipped line is unmarked in the counts. Ordinary text
  that isn't in the poem is ignored, unless it has marks above it.
- Copies of a repeated line are chosen so that the student goes back in the poem as seldom as
  possible, and then skips ahead as seldom as possible. A tie goes to the copies that put the most of
  their lines among the set lines, and then to the earlier copy. A misspelled line with marks keeps its
  place, and an unmarked first line may be a title.
- An unmarked row of text that's within two letters of several lines may stand for any of them. It
  counts as one of the file's lines, and may be its title. It's still reported if it looks like marks.
- To keep rule 7, such a row holds no place if the file is the whole poem, in order, without it, except
  as rule 7 says. Nor do those of up to four letters, if the file is only in order without
  them.
- If a file has fewer lines than the poem, and they can all be set lines in order, then they are. Any
  one line of the poem may come before them unmarked, as a title.
- If a line gets two rows of marks, the earlier stands, even if it has only bars, and the later is
  reported, even if the line isn't set.
- If no stress of a reading's is counted in the set lines, each row that went to another line is
  reported, even one with only bars. No row is reported twice, and the key's aren't reported for this.
- A reading or key whose first row begins `== Feedback on ` or `== Class copy of `, or is exactly the
  header of the scores, is the command's own output, and stops the run before anything is printed.
  Any other reading with no marks is counted, with every syllable unmarked.
- A reading has one meter, for all the set lines that it marks. A set line keeps its place in its
  stanza, for a meter whose lines take turns.
- An unmarked syllable agrees with either beat, and makes no dispute. A line with no stresses isn't
  fitted.
- A variation only counts if the foot has no departures from it. A foot's extra syllables or missing
  beats lie together.
- Fits with equal departures are ranked by differences in bars (in lines that have any), then by
  extra syllables and missing beats, then by variations used, and then in the teacher's order.
- The class copy lists disputes by the size of their smaller side, largest first.
- A file that can't be read stops the run, so that the counts never leave a student out.
- In the key, `?` is a mark wherever `x` would be. So a title that ends in a word and a `?` is ignored,
  but one with a `?` that touches no letter is a row of marks that can't be counted.
- A key is refused if it marks no syllable in the set lines, or has anything that would set off the
  class copy's warning. The reason is the first such thing, with whole rows before the notes on lines.
  A mark that's moved within the slip is accepted without a word.
- Only the syllables that the key marks are judged, and only the lines where it has bars are compared
  for bars. That includes set lines that the student skipped, or gave nothing but bars.
- The key's row and notes only go with a line that's drawn anyway, and its notes come first.
- The class copy lists a syllable as heard against the key if more readings differed than matched,
  however many left it unmarked. Those where most differed come first, and then the poem's order.
- The scores are only printed by `--only scores`, which needs a key. Their numbers have no commas.
- Names go into the scores as they were given, even one that a spreadsheet would run as a formula.
- `--lines` takes one number, or two joined by `-`, in plain digits with no sign or space. A range that
  starts at 0, runs backward or goes past the poem's last line is a wrong option. That last is found
  once the poem is read, before any mistake in the meters, the key or a reading.
