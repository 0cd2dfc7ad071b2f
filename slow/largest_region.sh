#!/bin/sh
# This takes over a minute, so the gate doesn't run it. Run it from the project's top.
set -e
stet build slow/largest_region.stet -o tmp/largest_region
tmp/largest_region
