#!/bin/sh
set -e

# Without optimizing, these checks would take minutes, and wouldn't use vector instructions.
stet build tests/large.stet -o tmp/large
tmp/large

# Most processors run the other version of the vector code.
stet build tests/large.stet --no-avx512 -o tmp/large-narrow
tmp/large-narrow
