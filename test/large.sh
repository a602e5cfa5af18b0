#!/bin/sh
# Runs the built program, $PROGRAM, on far more than a class would give it.
set -eu

repeat() { awk -v count="$1" -v text="$2" 'BEGIN { while (count-- > 0) printf "%s", text }'; }

cat > meters <<END
meter iambic: x/ | x/ | x/ | x/ | x/
  allow reversed: /x at any
meter trochaic: /x | /x | /x | /x | /x
END

# A hundred students each mark a thousand lines, and one in ten reverses the first foot.
repeat 1000 "Shall I com-pare thee to a sum-mer's day?\n" > poem
for student in $(seq 100); do
  case $student in *0) foot='/     x' ;; *) foot='x     /' ;; esac
  repeat 1000 "$foot x  /    x    /  x /  x     /\nShall I compare thee to a summer's day?\n" \
    > "student$student"
done

"$PROGRAM" poem meters student* > out
test "$(grep -c '^Closest meter: iambic (0 departures' out)" = 100
grep -q '^2,000 disputed syllables' out
test "$(grep -c '^  Line .*"Shall" (syllable 1): 10 strong, 90 weak$' out)" = 1000

# They're judged against a key that hears "to" as weak, and has one bar in each line.
repeat 1000 "?     ?|x  /    x    x  x /  x     /\nShall I compare thee to a summer's day?\n" > key
"$PROGRAM" poem meters student* --key key > out
score='9000 of 10000 matched, 1000 differed, 0 unmarked, 1,000 differences in bars'
test "$(grep -c "^Against the key: $score\$" out)" = 100
grep -q '^1,000 syllables mostly heard against the key' out
"$PROGRAM" poem meters student* --key key --only scores > out
test "$(grep -c '^student[0-9]*,9000,1000,0,1000,iambic,no$' out)" = 100

# Half of the lines are set, and one more student hands in just those, which are like all the rest.
head -n 1000 student1 > half
"$PROGRAM" poem meters student* half --key key --lines 401-900 > out
test "$(grep -c '^Against the key: 4500 of 5000 matched, 500 differed, 0 unmarked' out)" = 101
test "$(grep -c '^Line ' out)" = $((102 * 500))
test "$(grep -c '^Line 900$' out)" = 102
grep -q '^1,000 disputed syllables' out

# One line has 2,000 syllables.
repeat 1000 'to-day ' > poem
{ repeat 1000 'x /   '; echo; repeat 1000 'today '; } > long
"$PROGRAM" poem meters long > out
grep -q '^Closest meter: iambic (1,990 departures)' out
{ repeat 1000 '/ ?   '; echo; repeat 1000 'today '; } > key
"$PROGRAM" poem meters long --key key > out
test "$(grep -c 'as weak, where the key is strong' out)" = 1000

# A student numbers all 20,000 lines, so none is found in the poem.
seq 20000 | sed 's/^/day /' > poem
seq 20000 | awk '{ print "  /"; print $1, "day", $1 }' > numbered
"$PROGRAM" poem meters numbered > out
test "$(grep -c "isn't a line of the poem" out)" = 20000

# A student marks all 20,000 lines from below, and divides each with a slash.
seq 20000 | awk '{ print "day /", $1; print " /    x  unsure" }' > below
"$PROGRAM" poem meters below > out
test "$(grep -c 'they seem to be below their line' out)" = 20000
test "$(grep -c 'Slashes inside a line' out)" = 20000

# A remark has 100,000 words.
{ printf ' /  '; repeat 100000 'unsure '; printf '\nday 1\n'; } > wordy
"$PROGRAM" poem meters wordy > out
grep -q '^  you    /     \.$' out
grep -q 'Your remark from column 5 on' out

# A student misspells all 20,000 lines and a refrain, and marks only the refrain's second copy.
repeat 2 'good night\n' >> poem
{ seq 20000 | sed 's/^/dey /'; printf 'good nigt\nx    /\ngood night\n'; } > typos
"$PROGRAM" poem meters typos --only feedback > out
grep -q '^Lines with no stresses marked: 1-20001$' out
