#!/bin/sh
# Schedules four weeks of 100 satellites that never set, with a least move and without, and then low
# ones with one. That takes about nine minutes. Run it from the package's folder.
set -eu

sh test/hosts.sh
dist/limits slowest
