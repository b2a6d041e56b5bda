#!/bin/sh
# Follows rulings through a month's changes to a portfolio on a real disk.
set -eu

survey() {
  code=0
  "$PROGRAM" p --needs needs --max-uses 1 --rulings office/rulings > out || code=$?
  [ "$code" = "$1" ] || { echo "expected exit code $1, but got $code: $(cat out)"; exit 1; }
}

expect_row() {
  grep -qxF -- "$1" out || { echo "expected '$1', but got: $(cat out)"; exit 1; }
}

fingerprint() { sha256sum < "$1" | cut -c 1-16; }

mkdir -p p/a p/b office
printf 'a: 1\nb: 1\n' > needs
echo 'Job: boiler' > p/a/boiler
echo 'Job: gate' > p/b/gate
boiler=$(fingerprint p/a/boiler)
gate=$(fingerprint p/b/gate)
printf 'sign %s a\nreject %s\n' "$boiler" "$gate" > office/rulings

# A ruling follows renames, copies and links, and new files don't take a signed piece's place.
mv p/a/boiler p/a/renamed
echo 'Job: tank' > p/a/newer
ln p/a/renamed p/b/hard
cp p/b/gate p/b/copy
ln -s ../b/gate p/a/link
survey 1
expect_row "  rejected         a/link [$gate]"
expect_row "  signed       #2  a/renamed [$boiler]"
expect_row "  rejected         b/copy [$gate]"
expect_row "  elsewhere    #2  b/hard (serves a) [$boiler]"
expect_row 'Places that could be filled without the sign-offs: 2 of 2'

# It doesn't follow a reworked file.
rm p/b/copy
echo 'Witnessed' >> p/b/gate
survey 0
expect_row "Line 2 of the rulings matches nothing: reject $gate"

# Rulings that can't be read give no report.
printf '\377\n' > office/rulings
survey 2
[ ! -s out ]
rm office/rulings
mkdir office/rulings
survey 2
[ ! -s out ]
