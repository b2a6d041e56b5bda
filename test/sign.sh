#!/bin/sh
# Tries --sign on what only a real disk has: links, modes, devices, size limits and other processes.
set -eu
. "$(dirname "$0")/helpers.sh"

line() { echo "sign $(fingerprint "p/$1/job") $1"; }

options='p --max-uses 1'
skills='a b c d e f'
mkdir office
for skill in $skills; do
  mkdir -p "p/$skill"
  echo "Job: $skill" > "p/$skill/job"
  echo "$skill: 1" >> needs
done
snapshot p > portfolio

# The file keeps its bytes, its mode and any symbolic link to it, and nothing is left beside it.
printf '\357\273\277# March\r\n# April' > office/rulings
chmod 640 office/rulings
ln -s office/rulings alias
{ cat office/rulings; echo; line a; } > expected
survey 0 $options --rulings alias --sign a
cmp expected office/rulings
[ -L alias ]
[ "$(stat -c %a office/rulings)" = 640 ]
[ "$(ls -A office)" = rulings ]

# With nothing to add, nothing is touched.
snapshot office > before
survey 0 $options --rulings office/rulings --sign a
snapshot office | diff before -

# The lines would go nowhere.
survey 2 $options --rulings /dev/null --sign b
echo | survey 2 $options --rulings /dev/stdin --sign b

# There's room for only part of the new line.
printf '#%0500d\n' 0 > office/rulings
cp office/rulings expected
(ulimit -f 1 && survey 2 $options --rulings office/rulings --sign b)
cmp expected office/rulings

# Runs that overlap each add their line, or are refused and add none.
: > office/rulings
: > expected
for skill in $skills; do
  (
    code=0
    "$PROGRAM" --needs needs $options --rulings office/rulings --sign "$skill" \
      > /dev/null 2>&1 || code=$?
    case $code in 0) line "$skill" ;; 2) ;; *) echo "exit code $code" ;; esac >> expected
  ) &
done
wait
[ -s expected ]
[ "$(sort expected)" = "$(sort office/rulings)" ]
snapshot p | diff portfolio -

# A path that's too long to read doesn't stop --sign.
mkdir -p "p/b/$(for _ in $(seq 2100); do printf 0/; done)"
: > office/rulings
survey 0 $options --rulings office/rulings --sign a
rm -r p/b/0

# A folder that the portfolio links into is only off limits where a skill reaches it.
: > office/rulings
survey 0 $options --rulings office/rulings --linked office --sign a
ln -s ../../office p/f/office
survey 2 $options --rulings office/rulings --linked office --sign b
expect_error "it's part of the portfolio"
line a | cmp - office/rulings

# That goes for any name, though the survey reads nothing that's hidden or clutter.
mkdir office/.old
for name in .r 'r~' .old/r; do
  : > "office/$name"
  survey 2 $options --rulings "office/$name" --linked office --sign b
  [ ! -s "office/$name" ]
done
