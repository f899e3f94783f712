#!/bin/sh
set -e

stet build tests/scales.stet -o tmp/scales
tmp/scales 1000
