#!/bin/sh
set -e

stet build tests/shuffles.stet -o tmp/shuffles
tmp/shuffles
