#!/bin/sh
set -e

# Time is simulated in an ordinary test, so this needs a built program.
stet build test/planning_time/main.stet -o tmp/planning_time
tmp/planning_time
