#!/bin/sh
# Wherever a link leaves the named folders, the option that the survey advises lets it be followed.
set -eu
. "$(dirname "$0")/helpers.sh"

mkdir -p p/a forms camera elsewhere
echo 'a: 0' > needs
echo 'Job:' > forms/job
echo 'Task:' > elsewhere/task
ln -s ../../camera p/a/camera

options='p --max-uses 1 --blank forms --linked camera'
for folder in p/a camera forms; do
  for target in elsewhere elsewhere/task; do
    ln -s "$PWD/$target" "$folder/link"

    # A link among the forms stops the survey, and any other gets a row.
    if [ "$folder" = forms ]; then survey 2 $options; else survey 0 $options; fi
    advised=$(sed -n 's/.*or needs \(--[a-z]*\))$/\1/p' out err)
    survey 0 $options "$advised" elsewhere
    if grep -q 'a link to' out err; then fail "$advised didn't help $folder/link to $target"; fi
    rm "$folder/link"
  done
done
