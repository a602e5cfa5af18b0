# Notes

## Open questions
- **Is a misspelled word a "small slip"?** Here a slip is a mark a column or two off. A student's
  line must have the same letters as the teacher's, or its marks are reported and not counted.
- **Does a reading have one meter, or one for each line?** Here it has one, for all its marked lines.
- **Is a syllable disputed when some students leave it unmarked?** Here it isn't. It takes one
  strong reading and one weak one.
- **Should the class copy name students?** Here it doesn't, so that it can be handed round.

## Rules that must always hold
1. Each of my marks belongs to at most one syllable, and my marks are never put in another order.
2. A mark is never moved further than the slip allows, and one that can't be placed is reported.
3. My stresses are never altered to make a meter fit. Where they differ from it, I'm told.
4. No supplied meter is closer to my reading than the one I'm given, and a variation is only
   allowed where the teacher declared it.
5. For every syllable, the strong, weak and unmarked counts add up to the number of readings.
6. A syllable is shown as disputed exactly when someone heard it strong and someone heard it weak.
