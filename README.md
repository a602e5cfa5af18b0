# Stress marks above verse

Students type strong and weak marks above the lines of a poem. This command attaches the marks to
syllables, finds the meter closest to each reading, and prints feedback for each student and a class
copy that shows the disputed syllables.

    stet build -o tmp/stress-marks
    tmp/stress-marks example/poem.txt example/meters.txt example/ann.txt example/ben.txt example/cy.txt

`--only feedback` or `--only class` prints one part. `--slip COLUMNS` sets how far a mark may miss
its syllable, which is 2 columns by default. It exits with 1 for a mistake in the poem or the meters
or a file that's given twice, 2 for a wrong option or a file that it can't read, and 3 if output was
lost. Mistakes within a student's file go in their feedback.

## The files
All are UTF-8 text. In the first two, a row that starts with `#` is a comment.

**The poem** has hyphens between syllables, and a blank row between stanzas. An underscore joins two
words in one syllable, as in `Th'_ex-pense`. Leave out line numbers.

    Shall I com-pare thee to a sum-mer's day?

**The meters** are each followed by the variations that they allow, at `first`, `last`, `any` or a
foot's number. Lines that are separated by `;` take turns through each stanza.

    meter iambic pentameter: x/ | x/ | x/ | x/ | x/
      allow reversed foot: /x at first, 3
      allow feminine ending: x/x at last
    meter ballad meter: x/ | x/ | x/ | x/ ; x/ | x/ | x/

**A reading** is one student's file, typed in a fixed-width font, with a row of marks right above
each line. Strong is `/` or `'`, weak is `x` or `u`, and `|` separates feet. The line needs the
poem's letters, but its case, accents, spacing and punctuation are free.

      /    x| x  /  | x   x |x /  |x    /
    Shall I compare thee to a summer's day?

## What it prints
The feedback sets the student's marks against the closest meter. A `.` is an unmarked syllable, and
a `+` is one that the meter has no beat for.

    you    /     x   x    /      x    x    x /      x     /
           Shall I   com- pare   thee to   a sum-   mer's day?
    meter  /     x | x    /    | x    /  | x /    | x     /
    - Foot 1 is an allowed variation: reversed first foot.
    - You heard "to" (syllable 6) as weak, where the meter is strong.

The closest meter has the fewest *departures*: stresses against the beat, extra syllables and
missing beats. The class copy names nobody, and brackets each syllable that was heard both ways.

    class     ?       ?   x    /    x    ?    x /    x     /
              [Shall] [I] com- pare thee [to] a sum- mer's day?
    strong    1       2   0    3    0    2    0 3    0     3
    weak      2       1   3    0    3    1    3 0    3     0
    unmarked  0       0   0    0    0    0    0 0    0     0

## What's proved, and what's tested
- **Marks.** It's proved that each mark in a row goes to at most one syllable, in order and within
  the slip, that a syllable's stress is that of its mark, and that any other mark is kept as a stray
  for the feedback. That as many marks as possible are attached, with the least movement, is tested
  against trying every way.
- **Stresses.** It's proved that every fit holds exactly the student's stresses, that each stress
  that goes against the beat paired with it is a departure, and that a foot has no departures only
  if it has one syllable to a beat and every marked one agrees.
- **Meters.** It's proved that no supplied meter has a better score than the one chosen. That a
  line's score is right and is the best possible is tested against trying every division. That a
  variation is only allowed where it was declared is tested by examples.
- **Counts.** It's proved that a syllable's strong, weak and unmarked counts are those of the
  readings and add up to their number, and that it's disputed exactly when it was heard both ways.

Reading the files, finding the columns of marks and syllables, placing bars and printing are only
tested. Indexes and arithmetic that aren't proved safe are checked at run time.
