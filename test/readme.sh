#!/bin/sh
# Checks that README.md's program builds and runs as it's shown there. It runs in the package's folder.
set -eu

blocks() { sed -n "/^\`\`\`$1\$/,/^\`\`\`\$/p" README.md | grep -v '^```'; }

blocks c | diff - hosts/c/first.c

mkdir -p tmp/readme
blocks sh > tmp/readme/commands.sh
sh -e tmp/readme/commands.sh > tmp/readme/printed.txt

blocks text > tmp/readme/shown.txt
grep -Fxf tmp/readme/shown.txt tmp/readme/printed.txt | diff tmp/readme/shown.txt -
