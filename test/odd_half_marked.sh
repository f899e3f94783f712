#!/bin/sh
set -e

stet build tests/odd_half_marked.stet -o tmp/odd_half_marked
tmp/odd_half_marked
