#!/bin/sh
# Builds the library and its callers in C, and runs them. It starts in the package's folder.
set -eu

stet build --lib c satpass.stet -o dist/c

compile() {
  cc -O2 -Wall -Wextra -Werror -iquote dist/c "hosts/c/$1.c" dist/c/satpass_try.c dist/c/libsatpass.a \
    -pthread -lm -o "dist/$1"
}

for demo in timetable controller share; do
  compile $demo
  dist/$demo > dist/$demo.txt || { cat dist/$demo.txt; exit 1; }
  diff hosts/c/$demo.expected dist/$demo.txt
done

for demo in timetable share; do
  if grep -vxFf README.md dist/$demo.txt; then echo "README.md doesn't show those lines of $demo"; exit 1; fi
done

compile limits
dist/limits
