#!/bin/sh
# Checks the README's time limits on overlaps of every breadth. Run it from the project's top.
set -e

stet build programs/overlap.stet -o tmp/overlap_sweep
tmp/overlap_sweep sweep
