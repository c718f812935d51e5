#!/bin/sh
# The other tests run parallel loops in order. This runs them on real threads, at both vector widths.
set -e
stet build checks/generated.stet -o tmp/generated
stet build checks/generated.stet --no-avx512 -o tmp/generated-avx2
tmp/generated
tmp/generated-avx2
