#!/bin/sh
set -e

# A peak is the whole program's, so each grid has a run of its own.
stet build test/share_memory/main.stet -o tmp/share_memory
for case in box repeated_connection turned offsets gap crossed; do
  tmp/share_memory $case
done
