#!/bin/sh
set -e

# Other scripts run beside this one, so a step on several cores would get a varying share of them.
stet build test/step_time/main.stet -o tmp/step_time
STET_CORES=1 tmp/step_time
