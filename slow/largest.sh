#!/bin/sh
# Schedules four weeks of 100 satellites that never set, which takes about three minutes. Run it from
# the package's folder.
set -eu

sh test/hosts.sh
dist/limits slowest
