#!/bin/sh
# Runs that save in one folder at the same time must leave exactly one run's files there.
set -eu

cp "$(dirname "$0")/../examples/black-pens.txt" lab.txt
run() { "$PROGRAM" lab.txt "$1" --minutes "$2" --mystery "$3" ${4:+--groups "$4"} > /dev/null; }

run first 1 Marker
run second 2 Fineliner
run third 3 Rollerball
run fourth 1 Fineliner 26
run fifth 2 Marker 3

matches() { diff -rq shared "$1" > /dev/null; }

for _ in 1 2 3 4 5; do
  run shared 1 Marker & a=$!
  run shared 2 Fineliner & b=$!
  run shared 3 Rollerball & c=$!
  run shared 1 Fineliner 26 & d=$!
  run shared 2 Marker 3 & e=$!
  wait $a
  wait $b
  wait $c
  wait $d
  wait $e
  if ! { matches first || matches second || matches third || matches fourth || matches fifth; }; then
    echo "the folder has a mixture of several runs' files"
    exit 1
  fi
done
