#!/bin/sh
# Solves generated systems in an optimized build. Every 65 seeds have each shape at each kind of size.
set -e
stet build checks/generated.stet -o tmp/generated
tmp/generated 0 260
