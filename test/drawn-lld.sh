#!/bin/sh
# Draws libraries, a third of them partly in C++, and has lld link them. Every byte that really
# changed has to be in a row that the plan calls written.
set -eu
. "$(dirname "$0")/harness.inc"
. "$tests/libraries.inc"
require c++

lld=$(lld_flags)
[ -n "$lld" ] || skip lld

for seed in ${SEEDS:-$(seq 5001 5040)}; do
  begin "seed $seed" 3 "$lld"
  plan_drawn "$seed" -v objects=$((seed % 3 == 0))
done
