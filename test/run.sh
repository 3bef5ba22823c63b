#!/bin/sh
# Runs the built program, $PROGRAM, on the example. It starts in an empty folder.
set -eu

cp "$(dirname "$0")/../examples/black-pens.txt" lab.txt
"$PROGRAM" lab.txt out > printed
grep -qF 'Use Salt water, and stop at 16:00' printed
grep -qF 'The mystery is pen 1, Felt tip.' printed
[ "$(ls out/frames | wc -l)" -eq 61 ]
cmp printed out/answer-key.txt
grep -qF 'Which pen wrote the note?' out/worksheet.svg
