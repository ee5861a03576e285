#!/bin/sh
set -e

# Only an optimized build has the vector instructions that this is meant to check.
stet build test/full_size/main.stet -o tmp/full_size
tmp/full_size
