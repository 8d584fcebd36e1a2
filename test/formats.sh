#!/bin/sh
# Pins the samples, the passwords and the spare words. If one of the sums has to change, the seeds
# or the words that people have written down no longer work.
. "$(dirname "$0")/common"

"$PROGRAM" sample -n 10000 --seed 1 > "$top/plain"
"$PROGRAM" sample -n 10000 --seed 1 --symmetric > "$top/symmetric"
cat "$top/plain" "$top/symmetric" > "$top/puzzles"

check 'the hardest puzzle has its pinned words, and comes back'
test "$("$PROGRAM" pack $puzzle)" = "$password"
test "$("$PROGRAM" pack --spare 1 $puzzle)" = "$with_spare"
test "$(echo "$password" | "$PROGRAM" unpack)" = "$puzzle"

for shape in plain symmetric; do
  check "several batches of $shape samples are all different, and all come back exactly"
  test "$(sort -u "$top/$shape" | wc -l)" -eq 10000
  "$PROGRAM" pack < "$top/$shape" > passwords
  "$PROGRAM" unpack < passwords > unpacked
  cmp "$top/$shape" unpacked
done

check 'a seed makes its pinned puzzles'
test "$(cksum < "$top/puzzles")" = '3900613716 3280000'

check 'those puzzles have their pinned passwords'
"$PROGRAM" pack < "$top/puzzles" > passwords
test "$(cksum < passwords)" = '3829289280 1205196'

check 'those passwords have their pinned spare words'
"$PROGRAM" pack --spare 4 < "$top/puzzles" > passwords
test "$(cksum < passwords)" = '179081451 1785196'
