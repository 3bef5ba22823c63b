#!/bin/sh
# Runs that save in one folder at the same time must leave exactly one run's files there.
set -eu

cp "$(dirname "$0")/../examples/black-pens.txt" lab.txt
run() { "$PROGRAM" lab.txt "$1" --minutes "$2" --mystery "$3" > /dev/null; }

run first 1 Marker
run second 2 Fineliner
run third 3 Rollerball

for _ in 1 2 3 4 5; do
  run shared 1 Marker & a=$!
  run shared 2 Fineliner & b=$!
  run shared 3 Rollerball & c=$!
  wait $a
  wait $b
  wait $c
  if ! { diff -rq shared first || diff -rq shared second || diff -rq shared third; } > /dev/null; then
    echo "the folder has a mixture of several runs' files"
    exit 1
  fi
done
