#!/bin/sh
# Wherever a link leaves the named folders, the option that the survey advises lets it be followed.
set -eu

mkdir -p p/a forms camera elsewhere
echo 'a: 0' > needs
echo 'Job:' > forms/job
echo 'Task:' > elsewhere/task
ln -s ../../camera p/a/camera

survey() {
  "$PROGRAM" p --needs needs --max-uses 1 --blank forms --linked camera "$@" > out 2>&1
}

for folder in p/a camera forms; do
  for target in elsewhere elsewhere/task; do
    ln -s "$PWD/$target" "$folder/link"
    survey || [ $? = 2 ]
    option=$(sed -n 's/.*or needs \(--[a-z]*\))$/\1/p' out)
    if ! survey "$option" elsewhere || grep -q 'a link to' out; then
      echo "'$option' didn't help a link from $folder to $target: $(tail -n 1 out)"
      exit 1
    fi
    rm "$folder/link"
  done
done
