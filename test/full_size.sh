#!/bin/sh
# Checks scans of 48 million samples through the built code, with and without AVX-512.
set -e

stet build programs/full_size.stet -o tmp/full_size
tmp/full_size
stet build programs/full_size.stet --no-avx512 -o tmp/full_size_avx2
tmp/full_size_avx2
