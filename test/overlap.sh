#!/bin/sh
# Only the built code shows how long planning takes. This gives it matrices with very small entries.
set -e

stet build programs/overlap.stet -o tmp/overlap
tmp/overlap
