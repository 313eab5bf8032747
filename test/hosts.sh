#!/bin/sh
# Builds the library for C, and runs the C programs. It runs in the package's folder.
set -eu

stet build --lib c preheater.stet -o dist/c

build() {
  cc -O2 -Wall -Wextra -Werror -iquote dist/c "hosts/c/$1.c" hosts/c/daemon.c hosts/c/plant.c \
    dist/c/libpreheater.a -pthread -lm -o "dist/$1"
}

build demo
dist/demo > dist/demo.txt
for expected in preheating holding coasting 'door left open' draught 'for toddlers' \
  'hirer 1, toddlers' 'frost, side room' 'left in the tank' 'time to order oil'; do
  grep -q "$expected" dist/demo.txt || { echo "The demo never says: $expected"; exit 1; }
done

build tests
dist/tests
