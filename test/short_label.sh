#!/bin/sh
set -e

# A program that builds a label without one of its numbers mustn't get as far as running.
mkdir -p tmp/short_label
program=tmp/short_label/main.stet

check_label() {
  printf 'import halo { Label }\n\nfn main() { Console.print("{Label { %s }}") }\n' "$1" > $program
  stet check $program > tmp/short_label/report.txt 2>&1
}

check_label "sender: 1, receiver: 0, step: 7, fingerprint: 5, first_field: 1"
if check_label "sender: 1, receiver: 0, step: 7, fingerprint: 5"; then
  echo "a label can be built without first_field"
  exit 1
fi
