#!/bin/sh
# Does what drawn.sh does, with three processes, and libraries that are partly in C++.
set -eu
. "$(dirname "$0")/harness.inc"
. "$tests/libraries.inc"
. "$tests/relinking.inc"
require c++

for seed in ${SEEDS:-$(seq 2001 2050)}; do
  begin "seed $seed" 3 -fuse-ld=bfd
  plan_drawn "$seed" -v objects=1
  check_script
done
