#!/bin/sh
# Neither the number of cores nor the width of the vectors may change a product, even by rounding.
# The build for development uses no vector instructions at all.
set -e
stet build checks/rounding.stet -o tmp/rounding
stet build checks/rounding.stet --no-avx512 -o tmp/rounding-avx2
stet build checks/rounding.stet --dev -o tmp/rounding-scalar
STET_CORES=1 tmp/rounding-scalar > tmp/rounding.expected
test -s tmp/rounding.expected
for program in tmp/rounding tmp/rounding-avx2; do
  for cores in 1 2 3 8; do
    echo "$program with STET_CORES=$cores"
    STET_CORES=$cores "$program" > tmp/rounding.actual
    diff tmp/rounding.expected tmp/rounding.actual
  done
done
