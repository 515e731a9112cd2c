#!/bin/sh
# Solves planted systems of any shape in optimized builds, on all cores and on one. The second build
# has the code that processors without AVX-512 run.
set -e
stet build checks/shapes.stet -o tmp/shapes
tmp/shapes 0 240
stet build checks/shapes.stet --no-avx512 -o tmp/shapes_avx2
STET_CORES=1 tmp/shapes_avx2 240 60
