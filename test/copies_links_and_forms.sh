#!/bin/sh
# Tells evidence from copies, links, clutter and blank forms, on a real disk.
set -eu
. "$(dirname "$0")/helpers.sh"

# One report under six names, among things that aren't evidence.
mkdir -p p/a/week p/b p/photos forms camera
echo 'Job:' > forms/job
echo 'Job: boiler' > p/a/report
cp p/a/report p/a/week/copy
cp p/a/report "p/a/$(printf 'not\377utf8\nname')"
ln p/a/report p/b/hard
ln -s ../a/report p/b/relative
ln -s "$PWD/p/a/report" p/b/absolute
cp forms/job p/a/untouched
ln -s ../../forms/job p/b/linked-form
ln -s .. p/a/week/loop
ln -s .. p/a/top
ln -s gone p/b/broken
mkfifo p/a/pipe
printf 'a: 1\nb: 1\n' > needs

snapshot p > before
survey 1 p --blank forms --max-uses 1
expect_text 'Separate pieces: 1,'
expect_text 'Shortfall of 1, in competing skills: a, b'
expect_text 'Folders that match no skill: photos'
expect_text 'blank form       b/linked-form'
expect_text 'b/broken (a broken link to gone)'
expect_text 'a/pipe (not an ordinary file)'
[ "$(grep -c '^  duplicate' out)" = 4 ]
survey 0 p --blank forms --max-uses 2
snapshot p | diff before -

# Clutter only adds its own rows. It isn't followed, so a link out draws no complaint.
survey 1 p --blank forms --max-uses 1
mv out tidy
echo 'Job: boil' > "p/a/$(printf 'not\377utf8~')"
echo thumbnails > p/a/week/THUMBS.DB
ln -s /dev/zero 'p/b/~$endless'
survey 1 p --blank forms --max-uses 1
[ "$(grep -c '^  ignored .* (clutter)$' out)" = 3 ]
grep -v '(clutter)$' out | diff tidy -
[ ! -s err ]
rm p/a/*~ p/a/week/THUMBS.DB 'p/b/~$endless'

# A link may lead to a folder elsewhere in the portfolio, however the portfolio is named.
echo joint > p/photos/joint.jpg
ln -s ../photos p/b/photos
ln -s p alias
for name in p p/ "$PWD/p" alias camera/../p; do
  survey 0 "$name" --blank forms/job --max-uses 1
  expect_text 'b/photos/joint.jpg'
done
(cd p && "$PROGRAM" . --needs ../needs --blank ../forms --max-uses 1 > ../out)
expect_text 'Separate pieces: 2,'
rm p/b/photos

# A link only leaves the portfolio for a folder that the coordinator names.
echo gate > camera/gate.jpg
ln -s "$PWD/camera/gate.jpg" p/b/gate.jpg
ln -s /dev/zero p/b/endless
survey 1 p --blank forms --max-uses 1
expect_text 'camera/gate.jpg, which is private or needs --linked'
survey 0 p --blank forms --max-uses 1 --linked camera
rm p/b/endless

# Each --blank and --linked counts, and not just the first or the last.
mkdir scanner
echo scan > scanner/page
ln -s "$PWD/scanner/page" p/b/page
survey 0 p --blank forms --max-uses 1 --linked camera --linked scanner
expect_text 'Separate pieces: 3,'
survey 1 p --blank camera --blank forms --blank scanner/page --max-uses 1
expect_text 'blank form       b/gate.jpg'
expect_text 'blank form       b/linked-form'
expect_text 'blank form       b/page'
rm p/b/gate.jpg p/b/page

# A link out of a folder of blank forms needs another --blank, and the message says so.
mkdir templates
echo 'Task:' > templates/task
ln -s ../templates/task forms/task
survey 2 p --blank forms --max-uses 1
expect_error 'forms/task (a link to ../templates/task, which is private or needs --blank)'
rm forms/task

# So does one into the portfolio, which would otherwise discount real evidence.
for target in ../p/a/report ../p; do
  ln -s "$target" forms/example
  survey 2 p --blank forms --max-uses 1
  expect_error "forms/example (a link to $target, which is private or needs --blank)"
  rm forms/example
done

# A folder with no forms stops the survey, though another has some.
mkdir 'shared drive'
survey 2 p --blank forms --blank 'shared drive' --max-uses 1
expect_error 'shared drive: there are no blank forms'

# The blank forms may be kept in the portfolio.
mv forms p/forms
ln -sf ../forms/job p/b/linked-form
survey 1 p --blank p/forms --max-uses 1
expect_text 'blank form       b/linked-form'

# Permissions don't stop root, but nobody can read a path that's this long.
long=$(printf '%0200d' 0)
mkdir -p "p/b/$(for _ in $(seq 25); do printf '%s/' "$long"; done)"
survey 1 p --blank p/forms --max-uses 1
expect_text "not read         b/$long/"
rm -r "p/b/$long"
