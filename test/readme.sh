#!/bin/sh
set -e

# Each example in README.md has to run in a caller's project, and print the text that follows it.
package=$PWD
caller=$(mktemp -d)
trap 'rm -rf "$caller"' EXIT

mkdir "$caller/src"
cp package.stet "$caller"
cd "$caller"
stet add "$package" grid/halo

awk '
  /^```stet$/ { count += 1; file = "example" count ".program"; next }
  /^```text$/ { file = "example" count ".expected"; next }
  /^```/ { file = ""; next }
  file { print > file }
' "$package/README.md"

for program in example*.program; do
  cp "$program" src/main.stet
  stet run src/main.stet > printed.txt
  diff "${program%.program}.expected" printed.txt
done
