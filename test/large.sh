#!/bin/sh
# Surveys far more than a real portfolio holds: 600 skills and 120,000 files.
set -eu
. "$(dirname "$0")/helpers.sh"

# The skills form a ring, and each has 100 pieces in common with the next. They need 120 each, so
# five in a row can be completed, and then one has to go without.
mkdir p
(cd p && mkdir $(seq 0 599))
awk 'BEGIN {
  for (skill = 0; skill < 600; skill++) {
    print skill ": 120" > "needs"
    for (n = 0; n < 100; n++) {
      for (step = 0; step < 2; step++) {
        file = "p/" (skill + step) % 600 "/" skill "-" n
        print "report " skill " " n > file
        close(file)
      }
    }
  }
}'

survey 1 p --max-uses 1

cat > expected <<END
Skills with enough evidence: 500 of 600
Required places filled: 60000 of 72000
Separate pieces: 60000, each usable for 1 skill
Blank forms supplied: 0

END
head -n 5 out | diff expected -
[ "$(grep -c '^Shortfall' out)" = 1 ]
[ "$(grep -c '^  counted' out)" = 60000 ]

# Signs all 60,000 pieces where they counted, and rejects them everywhere else.
: > rulings
survey 1 p --max-uses 1 --rulings rulings
sed -n -e 's|^  counted .*  \(.*\)/.*\[\(.*\)\]$|sign \2 \1|p' \
  -e 's|^  elsewhere .*  \(.*\)/.*\[\(.*\)\]$|reject \2 \1|p' out > rulings
survey 1 p --max-uses 1 --rulings rulings
head -n 5 out | diff expected -
[ "$(grep -c '^  signed' out)" = 60000 ]
[ "$(grep -c '^  rejected' out)" = 60000 ]

# --sign adds the lines for all 500 complete skills, which are those that were copied above.
names=$(sed -n 's|^\([0-9]*\): 120 of 120, enough$|--sign \1|p' out)
grep '^sign' rulings > copied
: > rulings
survey 1 p --max-uses 1 --rulings rulings $names
cmp copied rulings
[ "$(grep -c '^  signed' out)" = 60000 ]
mv out signed
survey 1 p --max-uses 1 --rulings rulings
cmp signed out
