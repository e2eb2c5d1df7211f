#!/bin/sh
# Does what drawn.sh does, with three processes that each write to different places.
set -eu
. "$(dirname "$0")/harness.inc"
. "$tests/libraries.inc"
. "$tests/relinking.inc"

for seed in ${SEEDS:-$(seq 1001 1060)}; do
  begin "seed $seed" 3 -fuse-ld=bfd
  plan_drawn "$seed"
  check_script
done
