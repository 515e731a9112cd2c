#!/bin/sh
# Times many short answers from one matrix, in an optimized build.
set -e
stet build checks/short_answers.stet -o tmp/short_answers
STET_CORES=1 tmp/short_answers
