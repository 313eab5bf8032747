#!/bin/sh
# Builds the library for C, and runs the C programs. It runs in the package's folder.
set -eu

out=tmp/hosts
stet build --lib c preheater.stet -o $out

# Builds the program named by the first argument from the files after it, with the sample caller.
build() {
  program=$1
  shift
  cc -O2 -Wall -Wextra -Werror -iquote $out "$@" hosts/c/daemon.c hosts/c/plant.c \
    $out/libpreheater.a -pthread -lm -o "$out/$program"
}

build demo hosts/c/demo.c
$out/demo > $out/demo.txt
for expected in preheating holding coasting 'door left open' draught 'for toddlers' \
  'hirer 1, toddlers' 'frost, side room' 'left in the tank' 'time to order oil'; do
  grep -q "$expected" $out/demo.txt || { echo "The demo never says: $expected"; exit 1; }
done

# Each subject's tests are a program. They run side by side, and each is waited for even if another fails.
running=
for file in hosts/c/tests/*.c; do
  subject=$(basename "$file" .c)
  (build "$subject" "$file" hosts/c/testing/*.c && "$out/$subject" && echo "The C tests of $subject passed.") &
  running="$running $!"
done

status=0
for each in $running; do wait "$each" || status=1; done
exit $status
