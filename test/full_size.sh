#!/bin/sh
# The other tests run vector code a lane at a time, so this builds the benchmark, which checks its
# own results, with and without AVX-512.
set -e

stet build bench/main.stet -o tmp/bench
tmp/bench
stet build bench/main.stet --no-avx512 -o tmp/bench_avx2
tmp/bench_avx2
