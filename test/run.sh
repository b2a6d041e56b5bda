#!/bin/sh
# Runs the built program, $PROGRAM, on a real disk. It starts in an empty folder.
set -eu

mkdir -p p/a p/b
echo report > p/a/1
cp p/a/1 p/b/1
printf 'a: 1\nb: 1\n' > needs
"$PROGRAM" p --needs needs --max-uses 2 | grep -qx 'Skills with enough evidence: 2 of 2'
