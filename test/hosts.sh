#!/bin/sh
# Builds the library for C, and runs its callers. It runs in the package's folder.
set -eu

stet build --lib c reservoir.stet -o dist/c

compile() {
  cc -O2 -Wall -Wextra -Werror -iquote dist/c "hosts/c/$1.c" dist/c/libreservoir.a -pthread -lm -o "dist/$1"
}

compile test_reservoir
dist/test_reservoir

compile largest
dist/largest

# The trainer's year has to show the flood coming, and warn of the overturn before it happens.
compile trainer
dist/trainer > dist/year.txt
grep -q 'Mud is on its way' dist/year.txt
test "$(grep -c 'has overturned' dist/year.txt)" = 1
sed -n '/Mud is on its way/,/has overturned/p' dist/year.txt | grep -q 'could overturn'

# Its outlook has a line for each shift of the week, and says when the mud will reach a gate.
test "$(grep -c '^    > .* to .* acceptable$' dist/year.txt)" = 14
grep -q '> The 35 m gate is muddy from hour' dist/year.txt

# README.md's example prints what that page says it does.
readme_block() { sed -n '/^```'"$1"'$/,/^```$/p' README.md | grep -v '^```'; }
readme_block c > dist/example.c
cc -O2 -Wall -Wextra -Werror -iquote dist/c dist/example.c dist/c/libreservoir.a -pthread -lm -o dist/example
dist/example > dist/example.txt
readme_block text | diff - dist/example.txt
