#!/bin/sh
set -e

# A caller has to be able to prove that its calls of this package never panic. It proves the
# package's code again for that, and takes several minutes the first time.
package=$PWD
caller=$(mktemp -d)
trap 'rm -rf "$caller"' EXIT

mkdir "$caller/src"
cp package.stet "$caller"
sed 's#^import halo#import grid/halo#' slow/never_panics/main.stet > "$caller/src/main.stet"
cd "$caller"
stet add "$package" grid/halo
stet prove
