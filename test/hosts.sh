#!/bin/sh
# Builds the library for C, and runs its callers. It runs in the package's folder.
set -eu

stet build --lib c reservoir.stet -o dist/c

compile() {
  cc -O2 -Wall -Wextra -Werror -iquote dist/c "hosts/c/$1.c" dist/c/libreservoir.a -pthread -lm -o "dist/$1"
}

compile test_reservoir
dist/test_reservoir
