#!/bin/sh
# Draws libraries, a third of them partly in C++, and has lld link them. Every byte that really
# changed has to be in a row that the plan calls written.
set -eu
. "$(dirname "$0")/relinking.inc"
command -v c++ > /dev/null || { echo "it needs a C++ compiler" > "$SKIP_FILE"; exit 0; }

lld=$(find_lld)
[ -n "$lld" ] || { echo "it needs lld" > "$SKIP_FILE"; exit 0; }

for seed in ${SEEDS:-$(seq 5001 5040)}; do
  begin "seed $seed" 3 "-B$(dirname "$lld") -fuse-ld=lld"
  draw -v objects=$((seed % 3 == 0))
done
