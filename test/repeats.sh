#!/bin/sh
# Times contradictions among repeated equations, in an optimized build.
set -e
stet build checks/repeats.stet -o tmp/repeats
STET_CORES=1 tmp/repeats
