#!/bin/sh
# Several thousand puzzles are converted in seconds, and correctly. An optimized build takes well
# under a second for each check. The limit allows for a test build on one slow core.
. "$(dirname "$0")/common"

in_time() { timeout 30 "$PROGRAM" "$@"; }

"$PROGRAM" sample -n 5000 --seed 1 > "$top/puzzles"
"$PROGRAM" pack < "$top/puzzles" > "$top/passwords"
"$PROGRAM" pack --spare 4 < "$top/puzzles" > "$top/with_spares"

check 'samples are made, packed and unpacked, and their passwords are short'
in_time measure --seed 1 > report
grep -q '^Samples  *5,000 from seed 1, and all came back exactly$' report
awk '$1 == "Passwords" && $2 < 11.5 { is_short = 1 } END { exit !is_short }' report

# However the cores shared the samples, each was counted once.
test "$(awk '$2 == "words" { printf "%s:%s ", $1, $3 }' report)" = '10:317 11:4,570 12:113 '

# The search for two wrong words is longest when they're the last two.
check 'two wrong words on each line are mended, and each is told'
sed 's/ [a-z]* [a-z]*$/ babab babab/' "$top/with_spares" > heard
in_time unpack < heard > unpacked 2> err
cmp "$top/puzzles" unpacked
awk '{
  for (n = 3; n <= 4; n++) if ($(NF - 4 + n) != "babab")
    print "sudospeak: line " NR ": spare word " n " is mended to " $(NF - 4 + n)
}' "$top/with_spares" | cmp - err

check 'dashes and broken words are mended, just as x is'
sed 's/ [a-z]* [a-z]* / x x /; s/plus [a-z]*/plus x/' "$top/with_spares" > with_x
"$PROGRAM" unpack < with_x > /dev/null 2> expected
sed 's/ [a-z]* \(..\)/ - \1-/; s/plus [a-z]*/plus ,/' "$top/with_spares" > heard
in_time unpack < heard > unpacked 2> err
cmp "$top/puzzles" unpacked
cmp expected err

for separator in - , ', ' ' - '; do
  check "lines with '$separator' for spaces come back with no notice, with or without spare words"
  sed "s/ /$separator/g" "$top/with_spares" "$top/passwords" > heard
  in_time unpack < heard > unpacked 2> err
  cat "$top/puzzles" "$top/puzzles" | cmp - unpacked
  test ! -s err
done
