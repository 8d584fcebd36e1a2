#!/bin/sh
# Runs the built program, $PROGRAM, in an empty folder, with its streams redirected in odd ways.
set -eu

"$PROGRAM" sample -n 20000 --seed 1 > puzzles
"$PROGRAM" pack < puzzles > passwords
misheard=$(head -n 1 puzzles | "$PROGRAM" pack --spare 1 | sed 's/^[a-z]*/x/')

# Descriptor 4 is a pipe whose reader has gone.
mkfifo pipe
exec 3<> pipe 4> pipe 3<&-

# Expects this exit code and the usual output, whichever way standard error can't be written.
without_stderr() {
  expected=$1
  shift
  "$PROGRAM" "$@" < input > usual 2> /dev/null || true
  for redirection in '2> /dev/full' '2>&-' '2>&4'; do
    code=0
    eval '"$PROGRAM" "$@" < input > out' "$redirection" || code=$?
    test "$code" = "$expected" || { echo "$* $redirection gave $code"; exit 1; }
    cmp usual out
  done
}

# One lost notice or refusal gives 101, whichever batch its line is in.
for number in 1 600 1100 2000; do
  sed "${number}s/.*/$misheard/; 2000q" passwords > input
  without_stderr 101 unpack
  sed "${number}s/.*/x/; 2000q" passwords > input
  without_stderr 101 unpack
  sed "${number}s/.*/x/; 2000q" puzzles > input
  without_stderr 101 pack
done

without_stderr 101 unpack $misheard
without_stderr 101 unpack x
without_stderr 101 pack x

# A run with nothing to say there is unaffected, and so is a wrong command line.
head -n 2000 puzzles > input
without_stderr 0 pack
head -n 2000 passwords > input
without_stderr 0 unpack
without_stderr 0 unpack $(head -n 1 passwords)
without_stderr 2 unpack --fast

# Unreadable input still gives 2, and closing standard output's reader still gives 141.
code=0
"$PROGRAM" pack < . 2> /dev/full || code=$?
test "$code" = 2

echo "$misheard" > input
for operands in '' "$misheard"; do
  code=0
  env --default-signal=PIPE "$PROGRAM" unpack $operands < input >&4 2> /dev/full || code=$?
  test "$code" = 141
done

# Appending to the input adds one line for each that it had, and ends. The limit on a file's size is
# in blocks of at least 512 bytes, and stops a run that doesn't.
ulimit -f 40000
for count in 1 20000; do
  head -n $count puzzles > before
  head -n $count passwords > after
  for cores in 1 4; do
    cp before both
    STET_CORES=$cores timeout 30 "$PROGRAM" pack < both >> both
    cat before after | cmp - both
    cp after both
    STET_CORES=$cores timeout 30 "$PROGRAM" unpack < both >> both
    cat after before | cmp - both
  done
done
