#!/bin/sh
# Surveys 50 skills that all link to one folder of 2,000 jobs, and need most of them.
set -eu
. "$(dirname "$0")/helpers.sh"

# The first 25 skills want 1,900 of the jobs each. The rest need more pieces, but want only 1,700.
mkdir -p p/jobs
for skill in $(seq 50); do mkdir "p/$skill" && ln -s ../jobs "p/$skill/jobs"; done
awk 'function write(file) { print file > file; close(file) }
BEGIN {
  for (job = 1; job <= 2000; job++) write("p/jobs/" job)
  for (skill = 1; skill <= 50; skill++) {
    print skill ": " (skill <= 25 ? 1900 : 1950) > "needs"
    for (own = 1; skill > 25 && own <= 250; own++) write("p/" skill "/" own)
  }
}'

expect_completed() {
  count=$1
  shift
  survey 1 p --max-uses 30 --rulings rulings "$@"
  [ "$(head -n 1 out)" = "Skills with enough evidence: $count of 50" ] || fail "expected $count"
  if grep -q 'cut short' out; then fail 'the search was cut short'; fi
}

# There are 60,000 uses. The second 25 take 42,500, which leaves enough for 9 of the first.
: > rulings
expect_completed 34
expect_completed 34 --exhaustive --sign 1 --sign 26 --sign 27
