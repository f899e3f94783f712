#!/bin/sh
set -e

stet build tests/rounded.stet -o tmp/rounded
tmp/rounded
