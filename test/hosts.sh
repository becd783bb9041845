#!/bin/sh
# Builds the library and its callers in C, and runs them. It starts in the package's folder.
set -eu

stet build --lib c satpass.stet -o dist/c

compile() {
  cc -O2 -Wall -Wextra -Werror -iquote dist/c "$@" dist/c/libsatpass.a -pthread -lm
}

compile hosts/c/timetable.c -o dist/timetable
dist/timetable > dist/timetable.txt
diff hosts/c/timetable.expected dist/timetable.txt
