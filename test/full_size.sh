#!/bin/sh
# Runs the full-size systems in optimized builds, since only those use vector instructions. The
# second build has the code that processors without AVX-512 run.
set -e
stet build checks/full_size.stet -o tmp/full_size
tmp/full_size
STET_CORES=1 tmp/full_size
stet build checks/full_size.stet --no-avx512 -o tmp/full_size_avx2
tmp/full_size_avx2
