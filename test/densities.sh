#!/bin/sh
set -e

stet build tests/densities.stet -o tmp/densities
tmp/densities
