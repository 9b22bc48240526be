#!/bin/sh
# A .stet script in this folder isn't optimized, so the timed checks are built here.
set -e
stet build bench/plain_patterns.stet -o tmp/plain_patterns
for name in too-many-sprites widest-spacing tight-pool no-change last-cell; do
  tmp/plain_patterns $name
done

for seed in $(seq 1 80); do
  printf 'seed %s: ' $seed
  tmp/plain_patterns drawn $seed
done
