#!/bin/sh
# Input that's huge, or isn't text, is answered without a crash.
. "$(dirname "$0")/common"

# Prints the word a million times, with the separator after each.
million() { yes "$1" | head -n 1000000 | tr '\n' "$2"; }

# Unpacks the file `input`, and expects some of its lines to be refused.
unpack_input() { exits_with 1 timeout 30 "$PROGRAM" unpack < input > out 2> err; }

check "bytes that aren't text, and a password of a million words, are refused"
{ printf '\377\000\376\n'; million dabab ' '; } > input
unpack_input
grep -q "line 1: word 1 isn't" err
grep -q 'line 2: the checksum is wrong' err

for word in dabab '?'; do
  check "a million of $word on either side of plus are refused"
  { million "$word" ' '; echo plus babab; printf 'babab plus '; million "$word" ' '; } > input
  unpack_input
  grep -q 'line 1: too many words are misheard to mend' err
  grep -q 'line 2: expected a password' err
done

for separator in - ,; do
  check "a million of $separator, with or without words, are refused, but can start a password"
  {
    million dabab "$separator"; echo
    million '' "$separator"; echo
    million '' "$separator"; echo "$password"
  } > input
  unpack_input
  grep -q 'line 1: the checksum is wrong' err
  grep -q 'line 2: there are no words' err
  printf '\n\n%s\n' "$puzzle" | cmp - out
done

check 'beside plus, a million dashes are that many gaps, unless the line has no slip'
{
  million - ' '; echo "$with_spare"
  million - ' '; echo "$with_spare" | sed 's/mitur/x/'
  printf '%s x ' "$with_spare"; million - ' '; echo
} > input
unpack_input
grep -q 'line 2: too many words are misheard to mend' err
grep -q 'line 3: expected a password' err
printf '%s\n\n\n' "$puzzle" | cmp - out
