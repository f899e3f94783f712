#!/bin/sh
set -e

stet build tests/odd.stet -o tmp/odd
tmp/odd
