#!/bin/sh
# Runs the C tests on drawn halls, beside hosts.sh, which runs the rest. It runs in the package's folder.
set -eu

stet build --lib c preheater.stet -o tmp/drawn
cc -O2 -Wall -Wextra -Werror -iquote tmp/drawn hosts/c/tests.c hosts/c/daemon.c hosts/c/plant.c \
  tmp/drawn/libpreheater.a -pthread -lm -o tmp/drawn/tests
tmp/drawn/tests drawn
