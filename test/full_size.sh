#!/bin/sh
set -e

# Only an optimized build has the vector instructions that this is meant to check.
stet build test/full_size/main.stet -o tmp/full_size
tmp/full_size

# Some kernels have a version for AVX-512, which would hide the one that most machines run.
stet build test/full_size/main.stet --no-avx512 -o tmp/full_size
tmp/full_size
