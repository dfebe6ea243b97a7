#!/bin/sh
# The other tests run vector code a lane at a time, and on one core. This compares the real thing
# with a plain version, with and without AVX-512.
set -e

stet build programs/vector_code.stet -o tmp/vector_code
tmp/vector_code
stet build programs/vector_code.stet --no-avx512 -o tmp/vector_code_avx2
tmp/vector_code_avx2
