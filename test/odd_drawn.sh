#!/bin/sh
set -e

stet build tests/odd_drawn.stet -o tmp/odd_drawn
tmp/odd_drawn
