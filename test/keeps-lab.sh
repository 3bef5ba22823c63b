#!/bin/sh
# A run must never replace its lab file, whichever output it's named as or linked to.
set -eu

example="$(dirname "$0")/../examples/black-pens.txt"

expect_refused() {
  code=0
  "$PROGRAM" "$1" out --minutes 1 > /dev/null 2> errors || code=$?
  [ "$code" -eq 3 ]
  grep -qF "it's the lab file" errors
  cmp "$example" "$1"
  rm -rf out lab.txt
}

for name in worksheet.svg worksheet-A.svg worksheet-Z.svg \
    answer-key.txt frames/00.ppm frames/60.ppm; do
  mkdir -p out/frames
  cp "$example" "out/$name"
  expect_refused "out/$name"

  mkdir -p out/frames
  cp "$example" "out/$name"
  ln -s "out/$name" lab.txt
  expect_refused lab.txt
done

mkdir out
cp "$example" out/lab.txt
ln -s lab.txt out/answer-key.txt
expect_refused out/lab.txt

# Under any other name, it can be kept in the folder. It can also come from a pipe.
cp "$example" lab.txt
"$PROGRAM" lab.txt . --minutes 1 > printed
cmp "$example" lab.txt
cat lab.txt | "$PROGRAM" /dev/stdin . --minutes 1 > piped
cmp printed piped
