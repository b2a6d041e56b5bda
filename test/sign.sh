#!/bin/sh
# Tries --sign on what only a real disk has: links, modes, devices, size limits and other processes.
set -eu

# Signs with these rulings and options, and checks the exit code.
sign() {
  expected_code=$1
  shift
  code=0
  "$PROGRAM" p --needs needs --max-uses 1 --rulings "$@" > out 2> err || code=$?
  [ "$code" = "$expected_code" ] || { echo "$*: got exit code $code: $(cat err out)"; exit 1; }
  [ "$code" != 2 ] || [ ! -s out ]
}

line() { echo "sign $(sha256sum < "p/$1/job" | cut -c 1-16) $1"; }
snapshot() { ls -lRAi --full-time "$1"; }

skills='a b c d e f'
mkdir office
for skill in $skills; do
  mkdir -p "p/$skill"
  echo "Job: $skill" > "p/$skill/job"
  echo "$skill: 1" >> needs
done
snapshot p > portfolio

# The file keeps its bytes, its mode and any symbolic link to it, and nothing is left beside it.
printf '\357\273\277# March\r\n# April' > office/rulings
chmod 640 office/rulings
ln -s office/rulings alias
{ cat office/rulings; echo; line a; } > expected
sign 0 alias --sign a
cmp expected office/rulings
[ -L alias ]
[ "$(stat -c %a office/rulings)" = 640 ]
[ "$(ls -A office)" = rulings ]

# With nothing to add, nothing is touched.
snapshot office > before
sign 0 office/rulings --sign a
snapshot office | diff before -

# The lines would go nowhere.
sign 2 /dev/null --sign b
echo | sign 2 /dev/stdin --sign b

# There's room for only part of the new line.
printf '#%0500d\n' 0 > office/rulings
cp office/rulings expected
(ulimit -f 1 && sign 2 office/rulings --sign b)
cmp expected office/rulings

# Runs that overlap each add their line, or are refused and add none.
: > office/rulings
: > expected
for skill in $skills; do
  (
    code=0
    "$PROGRAM" p --needs needs --max-uses 1 --rulings office/rulings --sign "$skill" \
      > /dev/null 2>&1 || code=$?
    case $code in 0) line "$skill" ;; 2) ;; *) echo "exit code $code" ;; esac >> expected
  ) &
done
wait
[ -s expected ]
[ "$(sort expected)" = "$(sort office/rulings)" ]
snapshot p | diff portfolio -

# A path that's too long to read doesn't stop --sign.
mkdir -p "p/b/$(for _ in $(seq 2100); do printf 0/; done)"
: > office/rulings
sign 0 office/rulings --sign a
rm -r p/b/0

# A folder that the portfolio links into is only off limits where a skill reaches it.
: > office/rulings
sign 0 office/rulings --linked office --sign a
ln -s ../../office p/f/office
sign 2 office/rulings --linked office --sign b
grep -qF "it's part of the portfolio" err
line a | cmp - office/rulings

# That goes for any name, though the survey reads nothing that's hidden or clutter.
mkdir office/.old
for name in .r 'r~' .old/r; do
  : > "office/$name"
  sign 2 "office/$name" --linked office --sign b
  [ ! -s "office/$name" ]
done
