#!/bin/sh
# A .stet script in this folder isn't optimized, so the timed checks are built here.
set -e
stet build bench/timings.stet -o tmp/timings
tmp/timings
