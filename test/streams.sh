#!/bin/sh
# The standard streams work as they should when they're pipes, are shared, or fail.
. "$(dirname "$0")/common"

"$PROGRAM" sample -n 20000 --seed 1 > "$top/puzzles"
"$PROGRAM" pack < "$top/puzzles" > "$top/passwords"
misheard=$(echo "$with_spare" | sed 's/kakoj/x/')

# Descriptor 5 is a pipe whose reader has gone.
mkfifo "$top/pipe"
exec 3<> "$top/pipe" 5> "$top/pipe" 3<&-

# Expects this exit code and the usual output, whichever way standard error can't be written. It
# reads the file `input`, and leaves the output in `out`.
without_stderr() {
  expected=$1
  shift
  "$PROGRAM" "$@" < input > usual 2> /dev/null || true
  for redirection in '2> /dev/full' '2>&-' '2>&5'; do
    eval 'exits_with "$expected" "$PROGRAM" "$@" < input > out' "$redirection" ||
      { echo "that was for $* $redirection"; exit 1; }
    cmp usual out
  done
}

check 'lines are answered while the input is open, whether one comes at a time or many do'
mkfifo questions answers
timeout 30 "$PROGRAM" pack < questions > answers &
exec 3> questions 4< answers
for count in 1 1 100 1; do
  printf '%s\n' "$(yes "$puzzle" | head -n $count)" >&3
  for _ in $(seq $count); do
    read -r answer <&4
    test "$answer" = "$password"
  done
done
exec 3>&- 4<&-
wait $!

check 'a refusal comes between the answers before it and its own blank line'
printf '%s\nx\n%s\n' "$puzzle" "$puzzle" | "$PROGRAM" pack 2>&1 | cut -c 1-17 > mixed
printf 'bolud kakoj lafuk\nsudospeak: line 2\n\nbolud kakoj lafuk\n' | cmp - mixed

check 'a notice comes just before its own answer'
printf '%s\n' "$with_spare" "$misheard" | "$PROGRAM" unpack 2>&1 | cut -c 1-17 > mixed
printf '8..........36....\nsudospeak: line 2\n8..........36....\n' | cmp - mixed

check "input that can't be read gives 2, even if that can't be said"
exits_with 2 "$PROGRAM" pack < . 2> err
grep -q "standard input.*it's a folder" err
exits_with 2 "$PROGRAM" pack < . 2> /dev/full

check "a refused line doesn't hide that the other lines' answers were lost"
printf '%s\nx\n' "$puzzle" | exits_with 101 "$PROGRAM" pack > /dev/full 2> err
grep -q 'standard output' err

for number in 1 600 1100 2000; do
  check "a lost notice or refusal on line $number gives 101"
  sed "${number}s/.*/$misheard/; 2000q" "$top/passwords" > input
  without_stderr 101 unpack
  sed "${number}s/.*/x/; 2000q" "$top/passwords" > input
  without_stderr 101 unpack
  sed "${number}s/.*/x/; 2000q" "$top/puzzles" > input
  without_stderr 101 pack
done

check 'a lost notice or refusal of operands gives 101, and a mended puzzle is printed anyway'
: > input
without_stderr 101 unpack $misheard
test "$(cat out)" = "$puzzle"
without_stderr 101 unpack x
without_stderr 101 pack x

check "a run with nothing to say doesn't need standard error, and a wrong command line gives 2"
head -n 2000 "$top/puzzles" > input
without_stderr 0 pack
head -n 2000 "$top/passwords" > input
without_stderr 0 unpack
without_stderr 0 unpack $password
without_stderr 2 unpack --fast

check "if the output's reader has gone, the exit code is 141, even after a lost notice"
echo "$misheard" > input
for operands in '' "$misheard"; do
  exits_with 141 env --default-signal=PIPE "$PROGRAM" unpack $operands < input >&5 2> /dev/full
done

# The limit on a file's size is in blocks of at least 512 bytes, and stops a run that doesn't end.
ulimit -f 40000
for count in 1 20000; do
  check "appending to an input of $count lines adds one for each, and ends"
  head -n $count "$top/puzzles" > before
  head -n $count "$top/passwords" > after
  for cores in 1 4; do
    cp before both
    STET_CORES=$cores timeout 30 "$PROGRAM" pack < both >> both
    cat before after | cmp - both
    cp after both
    STET_CORES=$cores timeout 30 "$PROGRAM" unpack < both >> both
    cat after before | cmp - both
  done
done
