#!/bin/sh
# Runs the C tests on halls with drawn routines, beside the other scripts. It runs in the package's folder.
set -eu

stet build --lib c preheater.stet -o tmp/routines
cc -O2 -Wall -Wextra -Werror -iquote tmp/routines hosts/c/tests.c hosts/c/daemon.c hosts/c/plant.c \
  tmp/routines/libpreheater.a -pthread -lm -o tmp/routines/tests
tmp/routines/tests routines
