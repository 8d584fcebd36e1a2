#!/bin/sh
# Runs the built program, $PROGRAM, in an empty folder.
set -eu

puzzle='8..........36......7..9.2...5...7.......457.....1...3...1....68..85...1..9....4.. 812753649943682175675491283154237896369845721287169534521974368438526917796318452'
test "$("$PROGRAM" pack $puzzle | "$PROGRAM" unpack)" = "$puzzle"

# Bytes that aren't text, and a password of a million words, are refused without a crash.
{ printf '\377\000\376\n'; yes dabab | head -n 1000000 | tr '\n' ' '; } > garbage
code=0
"$PROGRAM" unpack < garbage > out 2> err || code=$?
test "$code" = 1
grep -q "line 1: word 1 isn't" err
grep -q 'line 2: the checksum is wrong' err

# So are a million words or gaps on either side of "plus".
for word in dabab '?'; do
  yes "$word" | head -n 1000000 | tr '\n' ' ' > many
  { cat many; echo plus babab; printf 'babab plus '; cat many; } > garbage
  code=0
  "$PROGRAM" unpack < garbage > out 2> err || code=$?
  test "$code" = 1
  grep -q 'line 1: too many words are misheard to mend' err
  grep -q 'line 2: expected a password' err
done

# So are a million words with hyphens or commas between them, and a million of those alone. A
# password is still found after that many.
for separator in - ,; do
  yes '' | head -n 1000000 | tr '\n' "$separator" > many
  { yes dabab | head -n 1000000 | tr '\n' "$separator"; echo; cat many; echo; cat many; } > garbage
  "$PROGRAM" pack $puzzle >> garbage
  code=0
  timeout 30 "$PROGRAM" unpack < garbage > out 2> err || code=$?
  test "$code" = 1
  grep -q 'line 1: the checksum is wrong' err
  grep -q 'line 2: there are no words' err
  printf '\n\n%s\n' "$puzzle" | cmp - out
done

# Beside "plus", a million dashes are that many gaps, unless the line has no slip.
yes - | head -n 1000000 | tr '\n' ' ' > many
"$PROGRAM" pack --spare 1 $puzzle > said
{ cat many said; cat many; sed 's/mitur/x/' said; tr -d '\n' < said; echo " x $(cat many)"; } > garbage
code=0
timeout 30 "$PROGRAM" unpack < garbage > out 2> err || code=$?
test "$code" = 1
grep -q 'line 2: too many words are misheard to mend' err
grep -q 'line 3: expected a password' err
printf '%s\n\n\n' "$puzzle" | cmp - out

# Lines are answered while the input is still open, whether one comes at a time or many do.
mkfifo questions answers
timeout 30 "$PROGRAM" pack < questions > answers &
exec 3> questions 4< answers
for count in 1 1 100 1; do
  printf '%s\n' "$(yes "$puzzle" | head -n $count)" >&3
  for _ in $(seq $count); do
    read -r answer <&4
    test "$answer" = 'bolud kakoj lafuk tufub mitur mifoj jozut rumim sulor fabab kizol'
  done
done
exec 3>&- 4<&-
wait $!

# A refusal comes between the answers before it and its own blank line.
printf '%s\nx\n%s\n' "$puzzle" "$puzzle" | "$PROGRAM" pack 2>&1 | cut -c 1-17 > mixed
printf 'bolud kakoj lafuk\nsudospeak: line 2\n\nbolud kakoj lafuk\n' | cmp - mixed

# So does a notice, before its own answer.
"$PROGRAM" pack --spare 1 $puzzle > said
{ cat said; sed 's/mitur/?/' said; } | "$PROGRAM" unpack 2>&1 | cut -c 1-17 > mixed
printf '8..........36....\nsudospeak: line 2\n8..........36....\n' | cmp - mixed

# Input that can't be read isn't taken for an empty one.
code=0
"$PROGRAM" pack < . 2> err || code=$?
test "$code" = 2
grep -q "standard input.*it's a folder" err

# A refused line doesn't hide that the other lines' answers were lost.
code=0
printf '%s\nx\n' "$puzzle" | "$PROGRAM" pack > /dev/full 2> err || code=$?
test "$code" = 101
grep -q 'standard output' err

# A mend that couldn't be told gives 101, and its puzzle is still printed.
code=0
"$PROGRAM" unpack $(sed 's/kakoj/x/' said) > out 2> /dev/full || code=$?
test "$code" = 101
test "$(cat out)" = "$puzzle"

# Several batches of samples are all different, and all come back exactly.
for shape in '' --symmetric; do
  "$PROGRAM" sample -n 10000 --seed 1 $shape > puzzles
  test "$(sort -u puzzles | wc -l)" -eq 10000
  "$PROGRAM" pack < puzzles > passwords
  "$PROGRAM" unpack < passwords > unpacked
  cmp puzzles unpacked
done

# A seed makes the puzzles that it always has, and they have the passwords that they always had.
"$PROGRAM" sample -n 10000 --seed 1 > puzzles
"$PROGRAM" sample -n 10000 --seed 1 --symmetric >> puzzles
test "$(cksum < puzzles)" = '3900613716 3280000'
test "$("$PROGRAM" pack < puzzles | cksum)" = '3829289280 1205196'

# Those passwords have the spare words that they always had.
"$PROGRAM" pack --spare 4 < puzzles > passwords
test "$(cksum < passwords)" = '179081451 1785196'

# Several thousand are mended in seconds, and every mended word is told. The search for two wrong
# words is longest when they're the last two.
head -n 5000 passwords > said
sed 's/ [a-z]* [a-z]*$/ babab babab/' said > heard
timeout 30 "$PROGRAM" unpack < heard > unpacked 2> err
head -n 5000 puzzles | cmp - unpacked
awk '{
  for (n = 3; n <= 4; n++) if ($(NF - 4 + n) != "babab")
    print "sudospeak: line " NR ": spare word " n " is mended to " $(NF - 4 + n)
}' said | cmp - err

# As many are mended with dashes and broken words for their gaps, just as with x.
sed 's/ [a-z]* [a-z]* / x x /; s/plus [a-z]*/plus x/' said | "$PROGRAM" unpack > /dev/null 2> expected
sed 's/ [a-z]* \(..\)/ - \1-/; s/plus [a-z]*/plus ,/' said > heard
timeout 30 "$PROGRAM" unpack < heard > unpacked 2> err
head -n 5000 puzzles | cmp - unpacked
cmp expected err

# Several thousand come back in seconds with hyphens or commas for their spaces, with or without
# spare words, and nothing is said about those.
{ head -n 5000 puzzles; head -n 5000 puzzles; } > expected
head -n 5000 puzzles | "$PROGRAM" pack >> said
for separator in - , ', ' ' - '; do
  sed "s/ /$separator/g" said > heard
  timeout 30 "$PROGRAM" unpack < heard > unpacked 2> err
  cmp expected unpacked
  test ! -s err
done

# Several thousand are made, packed and unpacked in seconds, and their passwords stay short.
# An optimized build takes 20 ms. The limit allows for a test build on one slow core.
timeout 30 "$PROGRAM" measure --seed 1 > report
grep -q '^Samples  *5,000 from seed 1, and all came back exactly$' report
awk '$1 == "Passwords" && $2 < 11.5 { is_short = 1 } END { exit !is_short }' report

# However the cores shared the samples, each was counted once.
test "$(awk '$2 == "words" { printf "%s:%s ", $1, $3 }' report)" = '10:317 11:4,570 12:113 '
