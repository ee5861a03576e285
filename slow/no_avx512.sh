#!/bin/sh
set -e

# Some kernels have a version for AVX-512, which hides the one that most machines run.
stet build test/full_size/main.stet --no-avx512 -o tmp/no_avx512
tmp/no_avx512
