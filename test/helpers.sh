# What the scripts share. Each starts in an empty folder, with the built program in $PROGRAM.

# `survey CODE ARGUMENTS...` runs the program on the list in the file needs, and expects that exit
# code. It leaves the report in the file out, and standard error in err. A refusal has no report.
survey() {
  expected_code=$1
  shift
  code=0
  "$PROGRAM" --needs needs "$@" > out 2> err || code=$?
  [ "$code" = "$expected_code" ] || fail "$*: expected exit code $expected_code, but got $code"
  [ "$code" != 2 ] || [ ! -s out ] || fail "$*: the refusal has a report"
}

# Ends the script, and shows the start of what the last survey said.
fail() {
  echo "$1"
  cat err out | head -n 40 | cut -c 1-200
  exit 1
}

expect_line() { grep -qxF -- "$1" out || fail "expected the line '$1'"; }
expect_text() { grep -qF -- "$1" out || fail "expected '$1'"; }
expect_error() { grep -qF -- "$1" err || fail "expected the error '$1'"; }

fingerprint() { sha256sum < "$1" | cut -c 1-16; }
snapshot() { ls -lRAi --full-time "$1"; }
