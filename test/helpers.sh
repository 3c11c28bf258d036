# The checks that the scripts share. Each script starts in an empty folder, with the built program's
# path in $PROGRAM.

# A check can still say why it failed while its command's errors are going to a file.
exec 3>&2

fail() {
  echo "$1" >&3
  exit 1
}

# Runs a command, and checks its exit code.
expect_exit() {
  expected_code=$1
  shift
  code=0
  "$@" || code=$?
  [ "$code" = "$expected_code" ] || fail "$*: expected exit code $expected_code, but got $code"
}

expect_text() {
  grep -qF -- "$2" "$1" || fail "expected '$2' in $1, but got: $(cat "$1")"
}

# Checks that the file out names each part of batch.csv once, in a pair or as a leftover.
expect_each_part_once() {
  awk -F'[ :]+' '
    $1 == "pair" { print "spring," $3; print "wheel," $6 }
    $1 == "Leftover" { kind = substr($2, 1, length($2) - 1) }
    /^    / { for (i = 2; i <= ($4 == "to" ? 2 : NF); i++) print kind "," $i }' out | sort > named
  tail -n +2 batch.csv | cut -d, -f1,2 | sort | cmp - named || fail "out doesn't name each part once"
}

# Runs an order on instruments that take no time.
pair_instantly() {
  "$PROGRAM" pair "$@" --quick-time 0s --fine-time 0s
}
