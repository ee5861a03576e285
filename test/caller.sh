#!/bin/sh
set -e

# A program that adds this package mustn't have to prove its claims again, which takes minutes. One
# `proved require` on a `pub` function would be enough to make it.
package=$PWD
caller=$(mktemp -d)
trap 'rm -rf "$caller"' EXIT

mkdir "$caller/src"
cp package.stet "$caller"
cd "$caller"
stet add "$package" grid/halo

for demo in demo/main.stet demo/shares/main.stet; do
  sed 's#^import halo#import grid/halo#' "$package/$demo" > src/main.stet
  status=0
  stet prove --time-limit 60 > report.txt 2>&1 || status=$?
  cat report.txt
  test "$status" = 0
  if grep -q '^Proved' report.txt; then exit 1; fi
done
