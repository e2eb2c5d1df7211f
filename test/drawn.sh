#!/bin/sh
# Draws libraries and flags, and applies each one's plan by the script.
set -eu
. "$(dirname "$0")/harness.inc"
. "$tests/libraries.inc"
. "$tests/relinking.inc"

for seed in ${SEEDS:-$(seq 150)}; do
  begin "seed $seed" 1 -fuse-ld=bfd
  plan_drawn "$seed"
  check_script
done
