#!/bin/sh
set -e

stet build tests/repeats.stet -o tmp/repeats
tmp/repeats
