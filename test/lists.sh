#!/bin/sh
# Lists of millions of entries have to give the plain sums, on any number of cores.
set -e
stet build checks/lists.stet -o tmp/lists
for cores in 1 2 3 8; do
  echo "With STET_CORES=$cores"
  STET_CORES=$cores tmp/lists
done
