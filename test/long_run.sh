#!/bin/sh
# A .stet script would get a development build, which has no vector instructions to check.
set -e
stet build bench/long_run.stet -o tmp/long_run
tmp/long_run
