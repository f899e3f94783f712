#!/bin/sh
set -e

stet build tests/odd_large.stet -o tmp/odd_large
tmp/odd_large
