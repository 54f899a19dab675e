#!/bin/sh
# Times the largest outlook when its limits can't be kept, which takes some minutes. Run it in the
# package's folder, with a shift's length in hours. One hour, the default, is the slowest.
set -eu

stet build --lib c reservoir.stet -o dist/c
cc -O2 -iquote dist/c hosts/c/largest.c dist/c/libreservoir.a -pthread -lm -o dist/largest
dist/largest "${1:-1}"
