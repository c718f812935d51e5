#!/bin/sh
# The other tests run vector code a lane at a time. This runs the real instructions, at both widths.
set -e
stet build checks/large.stet -o tmp/large
stet build checks/large.stet --no-avx512 -o tmp/large-avx2
tmp/large
tmp/large-avx2
