#!/bin/sh
# The process's own limit on memory can only be set from outside it.
set -e
stet build tests/short_of_memory.stet -o tmp/short_of_memory
STET_MEMORY=1G tmp/short_of_memory process
tmp/short_of_memory option
