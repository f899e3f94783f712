#!/bin/sh
set -e

stet build tests/blanks.stet -o tmp/blanks
tmp/blanks
