#!/bin/sh
# The other tests scale only small matrices. This runs the built code on some of up to 24 bands.
set -e

stet build programs/measured.stet -o tmp/measured
tmp/measured
