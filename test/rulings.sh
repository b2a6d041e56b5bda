#!/bin/sh
# Follows rulings through a month's changes to a portfolio on a real disk.
set -eu
. "$(dirname "$0")/helpers.sh"

options='p --max-uses 1 --rulings office/rulings'
mkdir -p p/a p/b office
printf 'a: 1\nb: 1\n' > needs
echo 'Job: boiler' > p/a/boiler
echo 'Job: gate' > p/b/gate
boiler=$(fingerprint p/a/boiler)
gate=$(fingerprint p/b/gate)
printf 'sign %s a\nreject %s\n' "$boiler" "$gate" > office/rulings

# A ruling follows renames, copies and links, and new files don't take a signed piece's place.
mv p/a/boiler p/a/renamed
echo 'Job: tank' > p/a/newer
ln p/a/renamed p/b/hard
cp p/b/gate p/b/copy
ln -s ../b/gate p/a/link
survey 1 $options
expect_line "  rejected         a/link [$gate]"
expect_line "  signed       #2  a/renamed [$boiler]"
expect_line "  rejected         b/copy [$gate]"
expect_line "  elsewhere    #2  b/hard (serves a) [$boiler]"
expect_line 'Places that could be filled without the sign-offs: 2 of 2'

# It doesn't follow a reworked file.
rm p/b/copy
echo 'Witnessed' >> p/b/gate
survey 0 $options
expect_line "Line 2 of the rulings matches nothing: reject $gate"

# Rulings that can't be read give no report.
printf '\377\n' > office/rulings
survey 2 $options
rm office/rulings
mkdir office/rulings
survey 2 $options
