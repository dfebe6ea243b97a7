#!/bin/sh
# The other tests run vector code a lane at a time, and on one core. This compares the real thing
# with a plain version, with and without AVX-512.
set -e

stet build bench/sweep.stet -o tmp/sweep
tmp/sweep
stet build bench/sweep.stet --no-avx512 -o tmp/sweep_avx2
tmp/sweep_avx2
