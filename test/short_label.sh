#!/bin/sh
set -e

# A program that builds a label without one of its numbers mustn't get as far as running.
mkdir -p tmp/short_label
program=tmp/short_label/main.stet
report=tmp/short_label/report.txt
numbers="sender: 1, receiver: 0, step: 7, fingerprint: 5, first_field: 1"

write_program() {
  printf 'import halo { Label }\n\nfn main() { Console.print("{Label { %s }}") }\n' "$1" > $program
}

# It prints all of a label's numbers, so this would notice another that has a default.
write_program "$numbers"
test "$(stet run $program)" = "Label { $numbers }"

for name in $(echo "$numbers" | tr -d '0-9:,'); do
  write_program "$(echo "$numbers, " | sed "s/$name: [0-9], //; s/, \$//")"
  if stet check $program > $report 2>&1; then
    echo "a label can be built without $name"
    exit 1
  fi

  grep "missing.*$name" $report
done
