#!/bin/sh
# A .stet script would get a development build, which has no vector instructions to check.
set -e
stet build tests/optimized/main.stet -o tmp/optimized
tmp/optimized
