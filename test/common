# What the scripts in this folder share. Each runs the built program, $PROGRAM, in an empty folder.
set -eu

puzzle='8..........36......7..9.2...5...7.......457.....1...3...1....68..85...1..9....4.. 812753649943682175675491283154237896369845721287169534521974368438526917796318452'
password='bolud kakoj lafuk tufub mitur mifoj jozut rumim sulor fabab kizol'
with_spare="$password plus mobup"

# Files that several checks read are made here, before the first of them.
top=$PWD

# Descriptor 9 is the script's own standard error, whatever a check redirects.
exec 9>&2
doing='setting up'
trap 'test $? = 0 || echo "failed: $doing" >&9' EXIT

# Begins a check, in an empty folder of its own.
check() {
  doing=$1
  cd "$(mktemp -d "$top/check.XXXXXX")"
}

# Runs the rest of the arguments as a command, and expects this exit code.
exits_with() {
  wanted=$1
  shift
  code=0
  "$@" || code=$?
  test "$code" = "$wanted" || { echo "the exit code was $code, and not $wanted" >&9; return 1; }
}
