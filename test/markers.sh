#!/bin/sh
set -e

stet build tests/markers.stet -o tmp/markers
tmp/markers
