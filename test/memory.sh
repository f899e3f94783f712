#!/bin/sh
set -e

stet build tests/memory.stet -o tmp/memory

# Each core has lists of its own, so the limit is for a fixed number of them.
for strain in crowd halves fringes ties islands nested; do
  STET_CORES=2 tmp/memory $strain
done

stet build tests/long_ladder.stet -o tmp/long_ladder
STET_CORES=2 tmp/long_ladder
