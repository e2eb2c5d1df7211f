#!/bin/sh
# Does what drawn.sh does, with three processes that each write to different places.
set -eu
. "$(dirname "$0")/harness.inc"
. "$tests/relinking.inc"

for seed in ${SEEDS:-$(seq 1001 1060)}; do
  begin "seed $seed" 3 -fuse-ld=bfd
  draw
  check_script
done
